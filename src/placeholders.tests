import ./fixtures { numbered, table_with }
import ./skeletons { found }

const items = `{n, plural, one {# item} other {# items}}`

test "zero, one and two may spell the number out, and the other forms may not" {
  expect found(items, `{n, plural, zero {} one {} two {} few {#} many {{n}} other {{n, number}}}`)
    == []
  expect found(items, `{n, plural, zero {} one {} two {} few {} many {} other {}}`)
    == [`lost {n} in n[few] at n=3`, `lost {n} in n[many] at n=11`, `lost {n} in n[other] at n=100`]
}

test "an exact branch may spell its number out, and what it leaves of a form may not" {
  expect found(items, `{n, plural, zero {} one {} two {} =3 {} few {} many {#} other {#}}`)
    == [`lost {n} in n[few] at n=4`]
}

test "the table says how many numbers a form covers" {
  arabic = `{n, plural, one {} other {#}}`
  expect found(items, arabic, table_with("ar cardinal one n % 1000 = 1\nar cardinal other"))
    == [`lost {n} in n[one] at n=1`]
  expect found(items, arabic, table_with("ar cardinal one n = 0..1\nar cardinal other"))
    == [`lost {n} in n[one] at n=0`]
  expect found(
    items,
    `{n, plural, =0 {} one {} other {#}}`,
    table_with("ar cardinal one n = 0..1\nar cardinal other"),
  ) == []
}

test "a branch for one number may leave out no placeholder but that number" {
  expect found(
    `{who} has ` + items,
    `{n, plural, zero {{who}} one {} two {{who}} few {{who}#} many {{who}#} other {{who}#}}`,
  ) == [`lost {who} in n[one] at n=1`]
}

test "a placeholder is only needed where the English shows it" {
  english = `{g, select, f {{who}} other {Someone}}`
  expect found(english, english) == []
  expect found(english, `{g, select, f {} other {{who}}}`) == [`lost {who} in g[f] at g=f`]
}

test "a placeholder that every branch lacks is reported once" {
  expect found(`{g, select, f {{who}} other {{who}}}`, `{g, select, f {a} other {b}}`)
    == [`lost {who} in whole message at g=f`]
}

test "a placeholder that every branch lacks is reported once, even if just one holds a choice" {
  english = `{who}{g, select, f {{who}} other {}}{k, select, x {{who}} other {}}`
  arabic = `{g, select, f {{k, select, x {} other {}}} other {}}`
  expect found(english, arabic).filter(line => line.starts_with("lost"))
    == [`lost {who} in whole message at g=f, k=x`]
}

test "a quoted or renamed placeholder is lost" {
  expect found(`{who}`, `'{who}'`) == [`lost {who} in whole message at any values`]
  expect found(`{who}`, `{من}`)
    == [`lost {who} in whole message at any values`, `unknown {من} in whole message at any values`]
}

test "a date isn't a time, and an offset changes the number" {
  expect found(`{at, date} {at, time}`, `{at, date, short}`)
    == [`lost {at, time} in whole message at any values`]
  expect found(
    `{n, plural, offset:1 one {#} other {#}}`,
    `{n, plural, other {#}}`,
    table_with("ar cardinal other"),
  ) == [`lost {n - 1} in whole message at n=0`]
}

test "the Arabic may show a number that the English only chooses by" {
  expect found(
    `{n, plural, one {a file} other {files}}`,
    `{n, plural, zero {#} one {#} two {#} few {#} many {#} other {#}}`,
  ) == []
}

test "forty choices side by side don't multiply" {
  source = numbered(`{g@, select, f {{who}} other {{who}}}`, 40).join(" ")
  expect found(source, source) == []
}
