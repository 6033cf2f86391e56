fn last_word(grade: Percent) -> Text { about_portrait(grade).text.cut_last(' ').1 else "" }

test last_word {
  0   => "all?"
  34  => "all?"
  35  => "passport."
  69  => "passport."
  70  => "missing."
  89  => "missing."
  90  => "window."
  99  => "window."
  100 => "weep."
}
