// The family that's open.
import ../rules/samples { Sample }

pub live family = Sample.varrow.family()
