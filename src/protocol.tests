// A form sends null for a box that's left blank, which must never be read as a choice.
test "a null in any field of any request is refused, except in `after`" (request: Request) {
  line = json.encode(request)
  expect parse(line) == request

  for (path, blanked) in with_each_field_null(json.parse(line).tree()) {
    if path == ".after" {
      expect parse(blanked.json()) is :list(Page { after: none })
        | :login(Login { after: none, .. })
    } else {
      expect parse(blanked.json()) fails json.Error { .. }
    }
  }
}

// Returns each field's path, at any depth, with a copy of the JSON in which just that one is null.
fn with_each_field_null(tree: json.Tree) -> List<(Text, json.Tree)> {
  var found = List<(Text, json.Tree)>()
  match tree {
    :object(_) => for member in tree.root().entries() {
      var inner = with_each_field_null(member.value.tree())
      inner.push(("", :null))
      for (path, blanked) in inner {
        var changed = copy tree
        _ = changed.put(member.name, blanked)
        found.push((".{member.name}{path}", changed))
      }
    }
    :list(values) => for index, value in values {
      for (path, blanked) in with_each_field_null(value) {
        var changed = copy values
        changed[index] = blanked
        found.push(("[{index}]{path}", :list(changed)))
      }
    }
    else => {}
  }

  found
}
