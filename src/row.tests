test "commas and white space both separate words" {
  line = each("1,2,3", "1, 2, 3", "1 , 2 , 3", "\t1\t,2 \t, 3 ", "1,2 3", "1 2,3", "1,2,3,")
  expect words(line) == ["1", "2", "3"]
}

test "an empty cell keeps its place" {
  blank = each("", " ", "\t ")
  expect words("1,{blank},3") == ["1", "", "3"]
  expect words("{blank},2,3") == ["", "2", "3"]
}

test "two or more tabs between words leave an empty cell, unless a comma is there too" {
  tabs = each("\t\t", " \t \t ", "\t\t\t")
  expect words("1{tabs}3\t4,5{tabs}7") == ["1", "", "3", "4", "5", "", "7"]
  expect words("{tabs}1{tabs},{tabs}2{tabs}{each("", "# a{tabs}b")}") == ["1", "2"]
}

test "a comment may follow a comma, and may hold commas" {
  comment = each(" # a,,b", " # , 3", " # #,3", ",# a, b", ", # a", ",# # ,3", ",#")
  expect words("1,2{comment}") == ["1", "2"]
  expect words(each("# ,1,2", " #\t,", "# m0,m1")).is_empty()
}

test "a # that touches its comma or fills a cell is a word, and hides nothing" {
  expect words(each("1,#,3", "1, #, 3", "1 , # , 3", "1,#\t,3", "1 #,3")) == ["1", "#", "3"]
  expect words("#,2,3") == ["#", "2", "3"]
}
