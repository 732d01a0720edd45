# Plural rules for English and Arabic, as in Unicode's CLDR.
# language  kind      form   condition
en          cardinal  one    i = 1 and v = 0
en          cardinal  other

ar          cardinal  zero   n = 0
ar          cardinal  one    n = 1
ar          cardinal  two    n = 2
ar          cardinal  few    n % 100 = 3..10
ar          cardinal  many   n % 100 = 11..99
ar          cardinal  other

en          ordinal   one    n % 10 = 1 and n % 100 != 11
en          ordinal   two    n % 10 = 2 and n % 100 != 12
en          ordinal   few    n % 10 = 3 and n % 100 != 13
en          ordinal   other

ar          ordinal   other
