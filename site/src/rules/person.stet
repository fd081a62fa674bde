// The facts about someone that never change. Whatever does change is read from the chronicle.
import ./look { Features, Look, Sex, age_at }

// People are numbered in the order that they joined the family.
pub type Id = Int

pub data Person {
  name: Text,
  sex: Sex,
  born: Int,
  features: Features,
  // They live this long unless they ignore a cough.
  lifespan: Int,
  // This is none for the founders, and for those who married in.
  mother: Id? = none,
}

pub fn Person.age_in(self, year: Int) -> Int { year - @born }

pub fn Person.look_in(self, year: Int) -> Look {
  claim result.sex == @sex and result.features == @features and result.age == age_at(year - @born)

  Look { sex: @sex, age: age_at(@age_in(year)), features: @features }
}
