fn words(text: Str) -> List<Str> { cut(text).words }

test "commas and white space both separate words" {
  line = each("1,2,3", "1, 2, 3", "1 , 2 , 3", "\t1\t,2 \t, 3 ", "1,2 3", "1 2,3", "1,2,3,")
  expect words(line) == ["1", "2", "3"]
}

test "an empty cell keeps its place" {
  blank = each("", " ", "\t ")
  expect words("1,{blank},3") == ["1", "", "3"]
  expect words("{blank},2,3") == ["", "2", "3"]
}

test "two or more tabs between words leave an empty cell, unless a comma is there too" {
  tabs = each("\t\t", " \t \t ", "\t\t\t")
  expect words("1{tabs}3\t4,5{tabs}7") == ["1", "", "3", "4", "5", "", "7"]
  expect words("{tabs}1{tabs},{tabs}2{tabs}{each("", "# a{tabs}b")}") == ["1", "2"]
}

test "a comment may follow a comma, and may hold commas" {
  comment = each(" # a,,b", " # , 3", " # #,3", ",# a, b", ", # a", ",# # ,3", ",#")
  expect words("1,2{comment}") == ["1", "2"]
  expect words(each("# ,1,2", " #\t,", "# m0,m1")).is_empty()
}

test "a # that touches its comma or fills a cell is a word, and hides nothing" {
  expect words(each("1,#,3", "1, #, 3", "1 , # , 3", "1,#\t,3", "1 #,3")) == ["1", "#", "3"]
  expect words("#,2,3") == ["#", "2", "3"]
}

test "the first words are lone while each fills a cell that a comma ends" {
  (text, count) = each(
    ("", 0),
    ("1", 0),
    ("1,2", 1),
    ("1,2,", 2),
    ("1,2 3,4,5", 1),
    ("1,,3,4", 1),
    ("1,2 # a,b,c", 1),
  )

  expect cut(text).lone_words == count
}

test "a comma in a comment doesn't count, and a line with a comment isn't blank" {
  expect cut(each("1,2", ",", "1 2, # a")).has_comma
  expect not cut(each("1 2", "1 # a,b", "# ,")).has_comma
  expect cut(each("", " \t")).is_blank
  expect not cut(each("#", " # a", ",", "\u{a0}")).is_blank
}
