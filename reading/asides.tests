import ./reader

test "a figure that only restates the first is listed as unread" {
  (text, aside) = each(
    ("$100k + super ($112k package)", "($112k package)"),
    ("$100k + 12% super ($112k incl. 12% super)", "($112k incl. 12% super)"),
    ("$100k + super = $112k total", "$112k total"),
    ("$100k + super + commission, OTE up to $150k", "OTE up to $150k"),
    ("$100k package ($89,286 base + super)", "($89,286 base + super)"),
  )
  phrase = reader.read(text)
  expect phrase.figure == :exactly(100_000) and phrase.unread == [aside]
}

test "a second figure that changes what the first means is refused" {
  text = each(
    "$100k ($89k + super)",
    "$100k ($89k base)",
    "$45ph ($36 + 25% loading)",
    "$117k package ($100k + 17% super)",
    "$54k ($90k FTE)",
    "$80k + super, seniors $95k",
  )
  expect reader.read(text) fails :several_figures
}

test "a 'max' that no number claims isn't set aside with the second figure" {
  text = each("$100k (max, $112k package)", "$100k + super ($112k package max)")
  expect reader.read(text).figure == :up_to(100_000)
}
