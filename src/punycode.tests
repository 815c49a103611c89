// The encoded forms come from Python's codec.
test "decodes what another implementation encoded" {
  expect decode("bcher-kva") == "bücher".char_list()
  expect decode("pypal-4ve") == "pаypal".char_list()
  expect decode("80ak6aa92e") == "аррӏе".char_list()
  expect decode("mnchen-ost-9db") == "münchen-ost".char_list()
  expect decode("ihqwcrb4cv8a8dqg056pqjye") == "他们为什么不说中文".char_list()
  expect decode("3b-ww4c5e180e575a65lsy2b") == "3年b組金八先生".char_list()
  expect decode("b1abfaaepdrnnbgefbadotcwatmq2g4l") == "почемужеонинеговорятпорусски".char_list()
  expect decode("i-7iqs158q") == "i❤😀".char_list()
}

test "refuses damaged Punycode" {
  expect decode("bcher-kv") is none  // It's cut short.
  expect decode("bcher-k_a") is none
  expect decode("-kva") is none
  expect decode("bücher-kva") is none
  expect decode("9".repeat(59)) is none  // The number overflows.
  expect decode("99999a") is none        // It's beyond Unicode.
  expect decode("ib9b") is none          // It's a surrogate.
}

type Digit = Int where 0 <= it < 37

test "any digits decode to no more letters than that, or are refused" (digits: List<Digit>) {
  encoded = Text.from_chars(digits.map(at => Char("abcdefghijklmnopqrstuvwxyz0123456789-"[at])))
  if decode(encoded) is some(letters) { expect letters.size <= digits.size }
}
