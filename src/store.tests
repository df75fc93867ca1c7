fn takeover_by(author: WriterId) -> Object { :entry(entry_by(author, :takeover)) }

test "the first to create a name wins it" {
  var store = Store.new()
  expect store.serve(:read(:entry(0))) == :missing
  expect store.serve(:create(:entry(0), takeover_by(1))) == :created
  expect store.serve(:create(:entry(0), takeover_by(2))) == :exists
  expect store.serve(:read(:entry(0))) == :found(takeover_by(1))
}

test "a deleted name can be created again" {
  var store = Store.new()
  _ = store.serve(:create(:entry(0), takeover_by(1)))
  expect store.serve(:delete(:entry(0))) == :deleted
  expect store.serve(:delete(:entry(0))) == :deleted
  expect store.serve(:create(:entry(0), takeover_by(2))) == :created
  expect store.serve(:read(:entry(0))) == :found(takeover_by(2))
}

test "a listing has the names that are in use" {
  var store = Store.new()
  expect store.serve(:list) == :names([])
  _ = store.serve(:create(:entry(0), takeover_by(1)))
  _ = store.serve(:create(:checkpoint(0), :checkpoint(Frozen.of([]))))
  expect store.serve(:list) == :names([:entry(0), :checkpoint(0)])
  _ = store.serve(:delete(:entry(0)))
  expect store.serve(:list) == :names([:checkpoint(0)])
}
