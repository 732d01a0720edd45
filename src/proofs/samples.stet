// Why a few samples stand for every count. It's shown for a Shape, and then for its choices.
part of samples

spec fn Shape.describes(self, choices: [read Choice]) -> Bool {
  (every chooser: Chooser {
    @choosers.has(chooser) == any choice in choices { choice.chooser == chooser }
  })
    and every count: Count {
      @exact_numbers.has(count) == any choice in choices { offers(choice, :exactly(count)) }
    }
}

spec fn Shape.has_offset(self, offset: Int) -> Bool {
  any chooser in @choosers { chooser is :plural(_, own) and own == offset }
}

spec fn Shape.allows(self, count: Count) -> Bool {
  @exact_numbers.has(count)
    or any chooser in @choosers { chooser is :plural(_, offset) and offset <= count }
}

spec fn Shape.has_landmark(self, plurals: Table, count: Count) -> Bool {
  @exact_numbers.has(count) or any chooser in @choosers {
    chooser is :plural(_, offset)
      and (count == offset or plurals.has_boundary((count - offset).abs()))
  }
}

// Whether the two periods up to the count are allowed, and have no landmark.
spec fn Shape.is_far(self, plurals: Table, count: Count) -> Bool {
  (any chooser in @choosers {
    chooser is :plural(_, offset) and offset <= count - 2 * plurals.period
  })
    and every near: Count {
      if count - 2 * plurals.period <= near <= count { not @has_landmark(plurals, near) }
    }
}

spec fn Shape.class_of(self, count: Count, plurals: Table) -> [(Form, Form)] {
  @choosers.map(chooser => match chooser {
    :plural(kind, offset) => (
      plurals.form_for(:english, kind, (count - offset).abs()),
      plurals.form_for(:arabic, kind, (count - offset).abs()),
    )
    :select => (Form.other, Form.other)
  })
}

spec fn Shape.are_alike(self, plurals: Table, a: Count, b: Count) -> Bool {
  a == b
    or (not @exact_numbers.has(a)
      and not @exact_numbers.has(b)
      and @class_of(a, plurals) == @class_of(b, plurals))
}

spec fn Shape.is_stood_for(self, samples: Samples, plurals: Table, count: Count) -> Bool {
  (any like: Count {
    samples.typical.has(:count(like)) and @are_alike(plurals, count, like)
  })
    and (samples.has(count) or any a: Count {
      any b: Count {
        a != b
          and samples.has(a)
          and samples.has(b)
          and @are_alike(plurals, count, a)
          and @are_alike(plurals, count, b)
      }
    })
}

spec fn Shape.is_sampled_by(self, samples: Samples, plurals: Table) -> Bool {
  (every value in samples.typical + samples.spares { value is :count(count) and @allows(count) })
    and every count: Count {
      if @allows(count) { @is_stood_for(samples, plurals, count) }
    }
}

proof fn class_repeats(shape: Shape, plurals: Table, low: Count, high: Count) {
  require low >= 0, high == low + plurals.period
  require every near: Count {
    if low <= near <= high { not shape.has_landmark(plurals, near) }
  }

  claim shape.are_alike(plurals, low, high)

  prove every chooser in shape.choosers { have_same_forms(chooser, plurals, low, high) } by {
    if chooser is :plural(kind, offset) {
      prove shape.has_landmark(plurals, offset)
      prove every boundary: Number {
        if plurals.has_boundary(boundary) {
          shape.has_landmark(plurals, offset + boundary)
            and shape.has_landmark(plurals, offset - boundary)
        }
      }

      size = min((low - offset).abs(), (high - offset).abs())
      forms_repeat(plurals, :english, kind, size)
      forms_repeat(plurals, :arabic, kind, size)  // A class has the forms of both languages.
    }
  }
}

// A count that's far from the landmarks is like those one and two periods below it.
proof fn far_counts_are_stood_for(shape: Shape, plurals: Table, samples: Samples, count: Count) {
  require shape.allows(count)
  require every each: Count {
    if shape.allows(each) {
      shape.is_stood_for(samples, plurals, each) or shape.is_far(plurals, each)
    }
  }

  claim shape.is_stood_for(samples, plurals, count)
  decreases max(count, 0)

  if shape.is_far(plurals, count) {
    one_below: Count = count - plurals.period
    two_below: Count = count - 2 * plurals.period
    class_repeats(shape, plurals, one_below, count)
    class_repeats(shape, plurals, two_below, one_below)
    far_counts_are_stood_for(shape, plurals, samples, one_below)
    far_counts_are_stood_for(shape, plurals, samples, two_below)
  }
}

proof fn shape_stands_for_choices(
  shape: Shape,
  choices: [read Choice],
  plurals: Table,
  samples: Samples,
) {
  require shape.describes(choices), shape.is_sampled_by(samples, plurals)
  claim samples.stand_for_counts(choices, plurals)

  prove every count: Count { shape.allows(count) == is_possible(choices, count) }
  prove every a: Count {
    every b: Count {
      if shape.are_alike(plurals, a, b) { are_alike(choices, plurals, a, b) }
    }
  } by {
    alike_for_choices(shape, choices, plurals, a, b)
  }
}

proof fn alike_for_choices(
  shape: Shape,
  choices: [read Choice],
  plurals: Table,
  a: Count,
  b: Count,
) {
  require shape.describes(choices), shape.are_alike(plurals, a, b)
  claim are_alike(choices, plurals, a, b)
}
