import ./fixtures { table_with }
import ./skeletons { found, items, six }

test "each language needs the forms that the table gives it" {
  expect found(items, six) == []
  expect found(items, items) == [
    "no Arabic zero in n[other] at n=0",
    "no Arabic two in n[other] at n=2",
    "no Arabic few in n[other] at n=3",
    "no Arabic many in n[other] at n=11",
  ]
  expect found(`{n, plural, other {items}}`, six) == ["no English one in n[other] at n=1"]
  expect found(items, items, table_with("ar cardinal one n = 1\nar cardinal other")) == []
}

test "exact numbers stand in for a form only if they cover all of it" {
  expect found(items, `{n, plural, =0 {} =1 {} =2 {} few {} many {} other {}}`) == []
  three_to_ten = List.filled_by(8, i => "={i + 3} \{}").join(" ")
  expect found(items, six.replace("few \{3}", three_to_ten))
    == ["no Arabic few in n[other] at n=103"]
}

test "a plural may be split over two levels" {
  expect found(items, `{n, plural, =0 {} other {` + six + `}}`) == []
  expect found(items, six.replace("\{3}", `{{n, plural, =3 {} other {}}}`)) == []
}

test "each of two plurals by one count needs every form" {
  expect found(items, six + six.replace("two \{2}", ""))
    == ["no Arabic two in n[two] n[other] at n=2"]
}

test "a form is reported for the genders that lack it" {
  five = six.replace("few \{3}", "")
  expect found(items, "\{g, select, f \{{five}} other \{{six}}}")
    == ["no Arabic few in g[f] n[other] at g=f, n=3"]
  expect found(items, "\{g, select, f \{{five}} other \{{five}}}")
    == ["no Arabic few in n[other] at g=f, n=3"]
}

test "an ordinal inside `other` doesn't stand in for a plural's forms, nor the reverse" {
  expect found(items, six.replace("two \{2}", "").replace("100", `{n, selectordinal, other {}}`))
    == ["no Arabic two in n[other] at n=2"]
  expect found(`{n, selectordinal, one {st} two {nd} other {th of ` + items + `}}`, six)
    == ["no English few in n[other] at n=3"]
}
