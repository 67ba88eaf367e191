// The forms of a reply, without its final newline.

pub fn listing(lines: [Text]) -> Text { (["OK {lines.size}"] + lines).join("\n") }

expect listing([]) == "OK 0"
expect listing(["a", "b"]) == "OK 2\na\nb"
