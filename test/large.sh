#!/bin/sh
# Runs the built program, $PROGRAM, on newsletters far larger and deeper than any real one.
set -eu

expect_count() {
  count=$(grep -cF -- "$2" out || true)
  [ "$count" = "$1" ] || { echo "expected $1 lines with '$2', but got $count"; exit 1; }
}

# 1,000 rules and 60,000 elements.
awk 'BEGIN {
  print "<style>td { border: 1px solid } a { color: red } a:hover { color: blue }"
  for (i = 0; i < 500; i++) printf "table .c%d a { margin: %dpx } .c%d { border-top: 0 }\n", i, i, i
  print "</style><table>"
  for (i = 0; i < 20000; i++) printf "<tr><td class=c%d><a href=\"/r/%d\">Ring</a>\n", i % 500, i
}' > wide
"$PROGRAM" wide > out
expect_count 20000 'border-left: 1px solid; border-top: 0"'
expect_count 1 '<a href="/r/19999" style="color: red; margin: 499px">Ring</a>'
expect_count 1 'a:hover { color: blue !important }'

# 10,000 levels of elements, and as many of media queries.
awk 'BEGIN {
  print "<style>div div div { top: 0 }"
  for (i = 0; i < 10000; i++) print "@media print {"
  for (i = 0; i < 10000; i++) print "}"
  print "</style>"
  for (i = 0; i < 10000; i++) print "<div>"
}' > deep
"$PROGRAM" deep > out
expect_count 9998 '<div style="top: 0">'
expect_count 10000 '@media print {'

# 1,000 staying rules compete for one property of each of 200 links, under one media query, a few or
# many. Each run takes a second or two.
for queries in 1 20 500; do
  awk -v queries=$queries 'BEGIN {
    print "<style>a { top: 0 }"
    for (i = 0; i < 500; i++) {
      printf "@media (max-width: %dpx) {\n", i % queries
      print "a.b:hover { top: 1px } a:hover { top: 2px !important } }"
    }
    print "</style>"
    for (i = 0; i < 200; i++) print "<a class=b></a>"
  }' > crowded
  timeout 30 "$PROGRAM" crowded 2> out > /dev/null
  expect_count 500 'may win where it used to lose: top: 1px'
done

# 1,000 rules, and 20,000 rows that each have a gradient, a cell for Outlook and a condition that's
# never ended. Every twentieth has a sheet for Outlook, and another under the conditions.
awk 'BEGIN {
  print "<style>p { background-color: #123 }"
  for (i = 0; i < 500; i++) {
    printf ".c%d { background: linear-gradient(red, blue) } .unused%d { top: 0 }\n", i, i
  }
  print "</style>"
  for (i = 0; i < 20000; i++) {
    printf "<![if row%d]><!--[if mso]><td class=c%d>--><p class=c%d>Ring</p>\n", i, i % 500, i % 500
    if (i % 20 == 0) print "<style>i { top: 0 }</style><!--[if mso]><style></style>-->"
  }
}' > outlook
timeout 60 "$PROGRAM" outlook -o saved 2> out
expect_count 1000 "this sheet for Outlook isn't read"
expect_count 500 'matches nothing'
mv saved out
expect_count 20000 'style="background-color: #123; background: linear-gradient(red, blue)"'
expect_count 500 '{ background: linear-gradient(red, blue) }'
expect_count 1000 '<style>i { top: 0 }</style>'

# 20,000 striped rows, with 500 rules that count them, and a stray tag between each two.
awk 'BEGIN {
  print "<style>tr:nth-child(even) td { background: #eee } .top ~ tr + tr { top: 0 }"
  print "tr:not(:last-of-type) [href^=\"mailto:\"] { color: red } br + table { left: 0 }"
  for (i = 1; i <= 500; i++) printf "tr:nth-last-of-type(%d) > td:only-child { width: %dpx }\n", i, i
  print "</style><table><tr class=top><th>Rings"
  for (i = 0; i < 20000; i++) print "<tr><td><a href=\"mailto:a@b.example\">Ring</a></tr><br>"
}' > striped
timeout 30 "$PROGRAM" striped > out
expect_count 10000 '<td style="background: #eee'
expect_count 19999 '<tr style="top: 0">'
expect_count 19999 'style="color: red"'
expect_count 500 'width: '
expect_count 1 '<td style="width: 1px"><a href="mailto:a@b.example">'
expect_count 1 '<table style="left: 0">'

# 20,000 rows with widths, under 100 staying rules that each test for the attribute on 100 images.
awk 'BEGIN {
  print "<style>td { width: 50% } img { width: 280px } .wide { width: 100% } @media print {"
  for (i = 0; i < 100; i++) printf ".c%d > img[width] { top: 0 }\n", i
  print "}</style><table>"
  for (i = 0; i < 20000; i++) printf "<tr><td class=c%d><img><img class=wide>\n", i % 200
}' > widths
timeout 60 "$PROGRAM" widths --width-attributes -o saved 2> out
expect_count 10000 'no width attribute, since a rule in the sheet'
expect_count 20000 'no width attribute, since its style'
mv saved out
expect_count 20000 '<td width="50%" style="width: 50%"'
expect_count 10000 '<img width="280" style="width: 280px">'

# 20,000 cells, each of which can only have its attribute if the next one does. The last has no width.
awk 'BEGIN {
  print "<style>td[width] + td:not([width]) { top: 0 }</style><table>"
  for (i = 0; i < 20000; i++) print "<td style=width:1px>"
  print "<td>"
}' > chained
timeout 30 "$PROGRAM" chained --width-attributes 2> out > /dev/null
expect_count 20000 'no width attribute, since a rule in the sheet'

# 20,000 rows with template code inside one hidden wrapper, each under one of 10 conditions. Their
# links gain !important unless one of 100 hooks fits, and 1,000 rules that aren't understood mark it.
awk 'BEGIN {
  print "<style>a { color: gold } a:hover { color: red } .dark p a.b { color: white }"
  print "details[open] a { top: 0 }"
  for (i = 0; i < 100; i++) printf "[data-ogsc] .c%d { color: navy !important } p .c%d { left: 0 }\n", i, i
  for (i = 0; i < 1000; i++) printf "a:is(.d%d) { color: navy !important }\n", i
  print "</style><![if !mso]><div class=dark><![endif]><details><a></a>"
  for (i = 0; i < 20000; i++) {
    printf "<![if v%d]><p {%% if y %%}lang=en{%% endif %%}>{{ unclosed ", i % 10
    printf "<a class=\"b c%d\" href=\"{{ \"/r\" | url }}\">Ring</a></p><![endif]>\n", i % 200
  }
}' > templated
timeout 60 "$PROGRAM" templated -o saved 2> out
expect_count 20000 'template code'
expect_count 1000 'may be overruled'
expect_count 1 'hidden wrapper'
expect_count 1 'used to lose'
mv saved out
expect_count 10000 '<a style="left: 0; color: white" class='
expect_count 10000 '<a style="color: white !important" class='
expect_count 1 'details[open] a { top: 0 }'
