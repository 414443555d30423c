fn outbox_of(count: Int) -> Outbox {
  var outbox = Outbox.new()
  for id in 1..=count { outbox.add(:overdue, Alert { id: "{id}", body: "" }) }
  outbox
}

fn Outbox.ids(self) -> List<Text> { @waiting.map(it => it.id) }

fn Outbox.news(self) -> List<Status> { Status.all.filter(it => @is_news(it)) }

test "any other status than the last is news, but at first only one that needs attention" {
  var outbox = outbox_of(1)
  expect outbox.news() == [:no_backup_yet, :ok, :suspicious]
  outbox.forget_status()
  expect outbox.news() == [:overdue, :suspicious] and outbox.ids() == ["1"]
  expect Outbox.new().news() == [:overdue, :suspicious]
}

test "only the newest 20 alerts wait" {
  expect outbox_of(20).ids() == List.filled_by(20, at => "{at + 1}")
  expect outbox_of(22).ids() == List.filled_by(20, at => "{at + 3}")
}

test "delivering an alert that was pushed out removes no other" {
  var outbox = outbox_of(21)
  outbox.remove_delivered("1")
  expect outbox == outbox_of(21)
  outbox.remove_delivered("2")
  expect outbox.ids() == outbox_of(21).ids()[1..]
}
