import ./examples { on_record, record }

test "a class can only answer for a season ahead, and a play that it's fresh for" {
  class = on_record("2024-komenskeho-A")
  reply = each(Reply.all)
  var ledger = AnswerLedger()
  expect class.is_right_age(:kasparek, 2027) and not ledger.set(class, :kasparek, 2027, reply)
  expect not ledger.set(class, :faust, 2027, reply) and not ledger.set(class, :devil, 2026, reply)
  expect ledger == AnswerLedger() and ledger.set(class, :devil, 2027, reply)
}

test "what's saved reads back, unless no class could have given it" {
  var ledger = AnswerLedger()
  expect ledger.set(on_record("2024-komenskeho-A"), :devil, 2027, each(Reply.all))
  whole = json.encode(ledger)
  expect AnswerLedger.read(whole, record) == ledger
  for text in [
    whole.first_bytes(44),
    whole.replace("komenskeho", "atlantis"),
    whole.replace("devil", "kasparek"),
    whole.replace("devil", "faust"),
    whole.replace("2027", "2026"),
    whole.replace("by_class", "classes"),
  ] {
    expect AnswerLedger.read(text, record) is none
  }
}
