part of family

// This is how a family is saved. It's read back through `Family.new`, so a file that was changed by
// hand meets the same checks as the form.
pub data Register { name: Text, founding: Founding?, people: List<Person> }

pub Founding is Json
pub Register is Json

pub Family is StandIn {
  fn stand_in(self) -> Register {
    claim result.name == @name and result.founding == @founding
    claim is_permutation(result.people, @people.values())

    Register { name: @name, founding: @founding, people: @people.values() }
  }

  fn from_stand_in(take register: Register) -> Family? {
    claim never panics
    claim terminates
    claim (result is not none) == is_possible(register.name, register.people, register.founding)
    claim if result is some(family) {
      family.is_as_entered(register.name, register.people, register.founding)
    }

    Family(register.name, register.people, register.founding) catch _ { return none }
  }
}
