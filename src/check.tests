import ./layout { TypeSize }

const space = Space { width: 10, height: 6 }

fn version(penalty: Int, texts: [Str]) -> Version {
  size = TypeSize { em: 2, line_height: 3 }
  Version { penalty, lines: texts.map(text => Line { text, size }) }
}

fn passes(versions: [Version]) -> Bool {
  are_sound(versions, space, Font.monospaced(), ["T&Cs apply"])
}

test "versions that fit exactly pass" {
  expect passes([version(1, ["T&Cs", "apply"]), version(1, ["*T&Cs", "apply"])])
}

test "a version that's too wide, too tall, reworded, unprintable or out of order is caught" {
  wrong = match each(0..5) {
    0 => version(1, ["T&Cs", "apply."])
    1 => version(1, ["T&Cs", "apply", "!"])
    2 => version(1, ["T&C", "apply"])
    3 => version(1, ["T&Cs", "apply\u{7}"])
    else => version(0, ["T&Cs", "apply"])
  }

  expect not passes([version(1, ["T&Cs", "apply"]), wrong])
}
