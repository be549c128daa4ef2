import ./habits

const record = habits.invent_record()

fn on_record(id: Str) -> Class {
  record.first_where(class => class.id() == id) else panic("there's such a class")
}

test "a class can only answer for a season ahead, and a play that it's fresh for" {
  class = on_record("2024-komenskeho-A")
  reply = each(Reply.all)
  var book = AnswerBook()
  expect class.is_right_age(:kasparek, 2027) and not book.set(class, :kasparek, 2027, reply)
  expect not book.set(class, :faust, 2027, reply) and not book.set(class, :devil, 2026, reply)
  expect book == AnswerBook() and book.set(class, :devil, 2027, reply)
}

test "what's saved reads back, unless no class could have given it" {
  var book = AnswerBook()
  expect book.set(on_record("2024-komenskeho-A"), :devil, 2027, each(Reply.all))
  whole = json.encode(book)
  expect AnswerBook.read(whole, record) == book
  for text in [
    whole.first_bytes(44),
    whole.replace("komenskeho", "atlantis"),
    whole.replace("devil", "kasparek"),
    whole.replace("devil", "faust"),
    whole.replace("2027", "2026"),
    whole.replace("by_class", "classes"),
  ] {
    expect AnswerBook.read(text, record) is none
  }
}
