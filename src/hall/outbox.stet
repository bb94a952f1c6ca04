// What each client has yet to be sent. All that it hears goes through its outbox, in order.
part of hall

// A client that falls further behind than this is disconnected.
pub const max_outbox_size = 64 << 10
const output_added = tasks.Notify.new()

// What a client has yet to be sent. If `is_last` is set, its connection ends after that.
pub data Outbox { text: Text = "", is_last: Bool = false }

fn Hall.tell(edit self, edit tx: Tx, client: Int, text: Str) {
  edit outbox = @clients.at_to_edit(client).outbox
  if outbox.is_last { return }
  outbox.is_last = outbox.text.size + text.size > max_outbox_size
  outbox.text.add(if outbox.is_last { "You fell too far behind. Goodbye.\n" } else { text })
  tx.wake_all(output_for(client))
}

fn Hall.tell_room(edit self, edit tx: Tx, room_name: Str, text: Str) {
  for client in @rooms.at(room_name).clients() { @tell(edit tx, client, text) }
}

// This goes through the outbox too, or it could overtake the news that explains it.
pub fn Hall.refuse(edit self, edit tx: Tx, client: Int, refused: Refused) {
  @tell(edit tx, client, "! {refused.reason}\n")
}

// The client's connection ends once this is sent, and only then does it give up its place.
fn Hall.say_goodbye(edit self, edit tx: Tx, client: Int) {
  @tell(edit tx, client, "Goodbye.\n")
  @clients.at_to_edit(client).outbox.is_last = true
}

// This is woken whenever the client's outbox grows.
pub fn output_for(client: Int) -> tasks.Notify { output_added.derive(client) }

pub fn Hall.has_output(self, client: Int) -> Bool { @clients.at(client).outbox.text != "" }

pub fn Hall.take_outbox(edit self, client: Int) -> Outbox {
  replace(edit @clients.at_to_edit(client).outbox, Outbox {})
}
