test "a full page is told apart from a contradiction" {
  expect error_for(:page_full) is error.Error { status: 409, code: "page_full", .. }
  expect error_for(:contradiction(7)) is error.Error { status: 409, code: "contradiction", .. }
}
