test "the check on content lets styles change" {
  expect is_same(
    "a<style>b</style>c<table><td style=d><a href=e>",
    `ac<table><tbody style="f"><td><a style="g" href=e>`,
  )
}

test "the check on content refuses a changed text, link or comment" {
  after = each(
    "<a href=ring>Golf</a><!--c-->",
    "<a href=ring>Gold </a><!--c-->",
    "<a href=rings>Gold</a><!--c-->",
    "<a>Gold</a><!--c-->",
    "<a href=ring></a>Gold<!--c-->",
    "<a href=ring>Gold</a><!--d-->",
    "<a href=ring><style>Gold</a><!--c-->",
    "<a href=ring>Gold</a><!--c--><style></style>s",
  )
  expect not is_same("<a href=ring>Gold</a><!--c-->", after)
}

test "an address can't change, wherever it's written" {
  before = each(
    "<base href=shop>",
    "<form action=shop>",
    "<img src=shop>",
    "<svg><a xlink:href=shop>",
    "<!--[if mso]><v:roundrect href=shop><![endif]-->",
  )
  expect not is_same(before, before.replace("shop", "ship"))
}

test "a tag that HTML could imply still mustn't be lost or moved" {
  name = each("p", "tr", "tbody", "colgroup", "body", "html")
  before = "<{name}>Gold<{name}>rings"
  expect is_same(before, "<{name} style=a>Gold<{name} style=b>rings")
  expect not is_same(before, "<{name}>Goldrings")
  expect not is_same(before, "<{name}>Goldr<{name}>ings")
}

test "a tag may be added just ahead of what implies it" {
  expect is_same("a</p><p>b", "a<p style=c></p><p style=c>b")
  expect is_same(" <style></style>a", "<html style=c> <body style=c>a")
  expect is_same(
    "<table><col><th>",
    "<table><colgroup style=c><col><tbody style=c><tr style=c><th>",
  )
}

test "a tag may not be added where nothing implies it" {
  after = each(
    "<p>Gold<p style=c> rings</p><td>",
    "<p>Gold rings</p><p style=c><td>",
    "<p>Gold rings<tr style=c></p><td>",
    "<p>Gold rings</p><colgroup style=c><td>",
    "<p>Gold rings</p><tr id=c><td>",
    "<p>Gold rings</p><td><tr style=c>",
  )
  expect not is_same("<p>Gold rings</p><td>", after)
}

test "an image, a table or a cell may gain a width, but only on request" {
  name = each("img", "table", "td", "th")
  before = "<{name} id=a style=b title=c>"
  after = "<{name} id=a width=1 style=b title=c>"
  expect is_same(before, after, may_add_widths: true)
  expect not is_same(before, after)
}

test "where widths may be added, no attribute may be changed or lost, and no other added" {
  (before, after) = each(
    ("<img width=1>", "<img width=2>"),
    ("<img width>", "<img width=2>"),
    ("<img width=1>", "<img>"),
    ("<img width=1><img>", "<img><img width=1>"),
    ("<img src=a>", "<img src=b width=1>"),
    ("<img src=a>", "<img width=1>"),
    ("<img>", "<img width=1 height=1>"),
    ("<div>", "<div width=1>"),
    ("<td>", "<th width=1>"),
    ("<img>a", "a<img width=1>"),
    ("<!--[if mso]><td><![endif]-->", "<!--[if mso]><td width=1><![endif]-->"),
  )
  expect not is_same(before, after, may_add_widths: true)
}
