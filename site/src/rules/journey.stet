// Where an egg is at each age. An egg is 0 days old on the day that it's laid.

pub type Place = parents | incubator(id: Int) | foster(id: Int)

// There's one entry for each day, and one for all the days after those. So a gap, or two places on
// one day, can't be written down. A journey holds no dates, so it can't change an egg's age either.
pub data Journey { days: List<Place> = [], afterward: Place = :parents }

pub fn Journey.place_at(self, age: Int) -> Place { @days.get(age) else @afterward }

// One plan can be written in several ways, since `days` may end with some of the days afterward.
pub fn Journey.is_same_as(self, other: Journey) -> Bool {
  claim result == every age: Size { @place_at(age) == other.place_at(age) }

  for age in 0..=max(@days.size, other.days.size) {
    if @place_at(age) != other.place_at(age) { return false }
  }

  true
}

// Puts the egg in `place` from age `from` up to, but not including, age `until`.
pub fn Journey.stay(edit self, place: Place, from: Int, until: Size) {
  claim every age: Size {
    @place_at(age) == if from <= age < until { place } else { (old self).place_at(age) }
  }

  @days = List.filled_by(max(until, @days.size), age => {
    if from <= age < until { place } else { @place_at(age) }
  })
}

// Puts the egg in `place` from age `from` until it hatches.
pub fn Journey.settle(edit self, place: Place, from: Size) {
  claim every age: Size {
    @place_at(age) == if from <= age { place } else { (old self).place_at(age) }
  }

  @days = List.filled_by(from, age => @place_at(age))
  @afterward = place
}

// From age `from` on, the days that the egg would have spent in `left` are spent in `place`.
pub fn Journey.redirect(edit self, left: Place, place: Place, from: Size) {
  claim every age: Size {
    @place_at(age)
      == if from <= age and (old self).place_at(age) == left {
        place
      } else {
        (old self).place_at(age)
      }
  }

  @days = List.filled_by(max(from, @days.size), age => {
    if from <= age and @place_at(age) == left { place } else { @place_at(age) }
  })

  if @afterward == left { @afterward = place }
}

// The egg never goes to `dropped`, and spends those days wherever it was the day before.
pub fn Journey.skip(edit self, dropped: Place) {
  claim every age: Size {
    @place_at(age)
      == if (old self).place_at(age) != dropped {
        (old self).place_at(age)
      } else if age > 0 {
        @place_at(age - 1)
      } else {
        :parents
      }
  }

  claim dropped == :parents or every age: Size { @place_at(age) != dropped }

  var kept = List<Place>()
  for place in @days {
    kept.push(if place == dropped { kept.last() else :parents } else { place })
  }

  if @afterward == dropped { @afterward = kept.last() else :parents }
  @days = kept
}
