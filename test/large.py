#!/usr/bin/env python3
"""Runs the built program on large catalogs, and reads its report back as another tool would."""
import ast
import json
import os
import random
import resource
import subprocess

RULES = """
en cardinal one i = 1 and v = 0
en cardinal other
ar cardinal zero n = 0
ar cardinal one n = 1
ar cardinal two n = 2
ar cardinal few n % 100 = 3..10
ar cardinal many n % 100 = 11..99
ar cardinal other
"""
FORMS = ["zero", "one", "two", "few", "many", "other"]


def choice(name, kind, keys, body):
    return "{%s, %s, %s}" % (name, kind, " ".join("%s {%s}" % (key, body(key)) for key in keys))


def gender(body):
    return choice("g", "select", ["female", "other"], body)


def run(english, arabic, *options, exit_code=1):
    for name, text in [("en", json.dumps(english)), ("ar", json.dumps(arabic)), ("rules", RULES)]:
        with open(name, "w") as file:
            file.write(text)
    done = subprocess.run(
        [os.environ["PROGRAM"], "en", "ar", "rules", *options], capture_output=True, timeout=120
    )
    assert (done.returncode, done.stderr) == (exit_code, b""), done
    return done.stdout.decode("ascii").splitlines()


def check_many_messages():
    english = gender(lambda g: choice("n", "plural", ["one", "other"], lambda _: g + " #"))
    good = choice("n", "plural", FORMS, lambda _: gender(lambda _: "\u2068{n}\u2069 صورة"))
    bad = good.replace("many {{g, select, female {\u2068{n}", "many {{g, select, female {\u2068😀")
    lines = run(
        {f"key{i}": english for i in range(20_000)},
        {f"key{i}": bad if i % 100 == 0 else good for i in range(20_000)},
    )
    assert lines[-1] == "20,000 pairs of messages, 200 problems", lines[-1]
    assert lines.count("    branch:  Arabic g[female] n[many]") == 200
    assert lines.count("    sample:  g=female, n=11") == 200
    assert ast.literal_eval(lines[5].removeprefix("    Arabic:  ")) == "\u2068😀\u2069 صورة"


def check_many_tags():
    english = choice("n", "plural", ["one", "other"], lambda _: "<b>#</b> <link>photos</link>")
    count = {form: "" if form in FORMS[:3] else "<b>{n}</b>" for form in FORMS}
    good = choice("n", "plural", FORMS, lambda f: gender(lambda _: count[f] + "<link>صور</link>"))
    bad = good.replace("two {{g, select, female {<link>صور", "two {{g, select, female {< <link>")
    lines = run(
        {f"key{i}": english for i in range(20_000)},
        {f"key{i}": bad if i % 100 == 0 else good for i in range(20_000)},
        "--tags",
    )
    assert lines[-1] == "20,000 pairs of messages, 200 problems", lines[-1]
    assert lines[1] == "  empty tag: the Arabic shows nothing in <link>, and the English does"
    assert lines.count("    branch:  Arabic g[female] n[two]") == 200
    assert ast.literal_eval(lines[5].removeprefix("    Arabic:  ")) == "< <link></link>"


def check_many_copies():
    english = gender(lambda g: choice("n", "plural", ["one", "other"], lambda _: g + " #"))
    copy = choice("n", "plural", FORMS, lambda _: gender(lambda g: g + " {n}"))
    begun = copy.replace("many {{g, select, female {female", "many {{g, select, female {لها")
    lines = run(
        {f"key{i}": english for i in range(20_000)},
        {f"key{i}": copy if i % 100 == 0 else begun for i in range(20_000)},
        "--copies",
    )
    assert lines[-1] == "20,000 pairs of messages, 200 problems", lines[-1]
    assert lines[0:-1:3] == [f'"key{i}"' for i in range(0, 20_000, 100)]
    assert set(lines[1::3]) == {"  untranslated: the Arabic is a copy of the English"}


def check_many_renames():
    names = [chr(0x4E00 + i) + chr(0x8000 + i) for i in range(5_000)]
    lines = run(
        {f"screen.{name}": "" for name in names}, {f"app.screen.{name}": "" for name in names}
    )
    assert lines[-1] == "5,000 pairs of messages, 5,000 problems", lines[-1]
    for key, suggestion in zip(lines[0:-1:3], lines[1::3]):
        assert f'"app.{key[1:]},' in suggestion, (key, suggestion)


def cpu_seconds():
    usage = resource.getrusage(resource.RUSAGE_CHILDREN)
    return usage.ru_utime + usage.ru_stime


def row(item):
    return ", ".join(item(f"n{i}") for i in range(1, 21))


def rows(forms):
    """Returns the rows of twenty that README.md promises speed for, in a language with these forms."""

    def plural(name, words="", only=None):
        return choice(name, "plural", forms, lambda f: "# x" + (words if only in (None, f) else ""))

    def clause(name):
        return choice(name, "select", ["true", "other"], lambda key: plural("total") * (key == "true"))

    return {
        "plain": row(plural),
        "pages": row(lambda name: plural(name, plural("total"))),
        "clauses": row(clause),
        "who": row(lambda name: plural(name, "{who}", "one")),
        "gender": row(lambda name: plural(name, gender(str), "one")),
        "who at zero": row(lambda name: plural(name, "{who}", forms[0])),
    }


def check_rows():
    english = rows(["=0", "one", "other"])
    arabic = {key: source.replace("x", "ملف") for key, source in rows(FORMS).items()}
    ends = "{urgent, select, true {Urgent: } other {}}%s{urgent, select, true {!} other {.}}"
    for options in [[], ["--tags"], ["--copies"], ["--tags", "--copies"]]:
        for key in english:
            for source, problems in [(english[key], 0), (ends % english[key], 1)]:
                start = cpu_seconds()
                lines = run({key: source}, {key: arabic[key]}, *options, exit_code=problems)
                assert cpu_seconds() - start < 1, (key, problems, options)
                assert lines[-1].startswith(f"1 pair of messages, {problems} problem"), lines


def words(size):
    return [f"v{i}" for i in range(1, size + 1)] + ["other"]


def check_blanks_cost_no_more(english, name, keys, filled):
    """The Arabic is a select that's blank but for the `filled` keys. Each blank branch has to be
    reported, and about as quickly as an unknown placeholder in its place, on any machine."""
    seconds = {}
    for mistake, kind in [("{who}", "  unknown placeholder"), ("", "  empty case")]:
        arabic = choice(name, "select", keys, lambda key: "ب" if key in filled else mistake)
        start = cpu_seconds()
        lines = run({"place": english}, {"place": arabic})
        seconds[mistake] = cpu_seconds() - start
        branches = [lines[at + 1] for at, line in enumerate(lines) if line.startswith(kind)]
        expected = [f"    branch:  Arabic {name}[{key}]" for key in keys if key not in filled]
        assert sorted(branches) == sorted(expected), (kind, branches)
    assert seconds[""] < 3 * seconds["{who}"] + 0.1, seconds


def check_two_long_selects():
    keys = words(2_000)
    english = choice("c", "select", keys, lambda key: "a" * (key == "v1"))
    check_blanks_cost_no_more(english, "d", keys, set(keys[:-1:2]))


def check_drawn_long_selects():
    """Either language may have its text in any branches, and either name may come first."""
    rng = random.Random(1)
    for _ in range(6):
        names, keys = rng.sample("cd", 2), words(rng.randint(1_500, 2_000))
        worded = set(rng.sample(keys[:-1], rng.randint(1, 20)))
        text = rng.choice(["a", gender(lambda g: "a" * (g == "female"))])
        english = choice(names[0], "select", keys, lambda key: text * (key in worded))
        filled = set(rng.sample(keys, rng.randint(1, len(keys) // 2)))
        check_blanks_cost_no_more(english, names[1], keys, filled)


check_many_messages()
check_many_tags()
check_many_copies()
check_many_renames()
check_rows()
check_two_long_selects()
check_drawn_long_selects()
