import ./fixtures { cldr, table_with }

fn samples_of(source: Str, plurals: Table) -> Samples {
  var sampler = Sampler.new(Frozen.of(plurals))
  parts = syntax.parse(source).parts
  sampler.samples_for(syntax.all_choices(parts))
}

fn listed(source: Str, plurals: Table = cldr()) -> Text {
  samples = samples_of(source, plurals)
  "{samples.typical} {samples.spares}"
}

test "a select has each word that's named, and one that isn't" {
  expect listed(`{g, select, male {} other {}} {g, select, female {} male {} other {}}`)
    == "[female, male, other] []"
}

test "a count has a number for each form and each exact branch" {
  expect listed(`{n, plural, other {}}`) == "[0, 1, 2, 3, 11, 100] [4, 12, 101]"
  expect listed(`{n, plural, =3 {} =-1 {} =999999999999999 {} other {}}`)
    == "[-1, 0, 1, 2, 3, 4, 11, 100, 999999999999999] [5, 12, 101]"
}

test "a count below the offset is only tried if a branch names it" {
  expect listed(`{n, plural, offset:2 =0 {} other {}}`) == "[0, 2, 3, 4, 5, 13, 102] [6, 14, 103]"
}

test "a form is found however far away it starts" {
  plurals =
    table_with("ar cardinal many n = 5000000000..5000000100 and n % 100 = 7\nar cardinal other")
  expect listed(`{n, plural, other {}}`, plurals) == "[0, 1, 5000000007] [2]"
}

type Small = Int where 0 <= it <= 40
type Modulus = Int where 1 <= it <= 9

test "the samples are the first two numbers of each class" (
  modulus: Modulus,
  low: Small,
  width: Small,
  offsets: (Small, Small),
  exact: Small,
) {
  plurals = table_with(
    "ar cardinal few n % {modulus} = 1 and n != {low}..{low + width}\nar cardinal many n % 4 = 2\nar cardinal other"
  )
  source = "\{n, plural, offset:{offsets.0} ={exact} \{} other \{}}"
    + "\{n, plural, offset:{offsets.1} other \{}}"

  var expected = Samples { typical: [] }, seen = List<Text>()
  for n in 0..400 {
    if n < min(offsets.0, offsets.1) and n != exact { continue }
    var class = "{n == exact}"
    for offset in [offsets.0, offsets.1] {
      size = (n - offset).abs()
      is_few = size % modulus == 1 and not (low <= size <= low + width)
      class.add(" {size == 1} {is_few} {not is_few and size % 4 == 2}")
    }

    earlier = seen.count(each => each == class)
    if earlier == 0 { expected.typical.push(:count(n)) }
    if earlier == 1 { expected.spares.push(:count(n)) }
    if earlier < 2 { seen.push(class) }
  }

  expect samples_of(source, plurals) == expected
}
