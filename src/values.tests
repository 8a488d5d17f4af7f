test "a value is shown as JSON, with its references in angle brackets" {
  items: List<Value> = [:null, :bool(true), :number(json.Number.from_int(3)), :text(`a"b`)]
  var fields = Fields()
  fields["items"] = :list(items)
  fields["by"] = :ref(Ref("user", "7"))
  expect "{Value.object(fields)}" == `{"items":[null,true,3,"a\"b"],"by":<user 7>}`
}

expect Ref.of_parts("user", ["7"]) == Ref("user", "7")
expect Ref.of_parts("repo", ["a,b", "c"]) != Ref.of_parts("repo", ["a", "b,c"])

test "different parts name different entities" (a: Text, b: Text, c: Text, d: Text) {
  expect (Ref.of_parts("repo", [a, b]) == Ref.of_parts("repo", [c, d])) == (a == c and b == d)
}
