// The open family, laid out as a tree.
import ../drawing/chart { Chart }
import ./house

pub live tree = Chart(house.family)
