expect text([]) == "none"
expect text([:client_join, :server_nodelay]) == "client-join,server-nodelay"

test "any list of fixes reads back as it was written" (fixes: List<Fix>) {
  expect parse(text(fixes)) == fixes
}
