// The envelopes around messages. Their counts and references show when a file was cut or damaged.
import ./problem { Problem }
import ./segments { Reader, Segment, Trailer, Unb, Unh }

// A mailbox in an interchange's header. The qualifier says who issued the id, as 14 does for GS1.
pub data Address { id: Text, qualifier: Text }
pub data Route { sender: Address, recipient: Address }

pub data Message {
  route: Route,
  header: Segment,      // the UNH
  body: List<Segment>,  // all that's between the UNH and the UNT
}

// Returns the BGM, which has to come first.
pub fn Message.beginning(self) -> read Segment {
  if @body.is_empty() or @body[0].tag != "BGM" { fail @header.problem("expected BGM after it") }
  @body[0]
}

// Passes on each message of each interchange in the file.
pub fn each_message(file: [u8], handle: fn(Message) fails Problem) {
  var reader = Reader.new(file)
  first = reader.read_first() else fail Problem { message: "the file holds no interchange" }
  read_interchange(edit reader, first, handle)
  while reader.read_first() is some(header) { read_interchange(edit reader, header, handle) }
}

fn read_interchange(edit reader: Reader, header: Segment, handle: fn(Message) fails Problem) {
  // A test interchange is refused before any of its messages is read.
  claim if header.value(10, 0) == "1" { fails and read_body never called }

  route = read_route(header)
  var count = 0
  loop {
    segment = reader.read() else fail header.problem("the file ends before its UNZ")
    match segment.tag {
      "UNH" => handle(Message { route, header: segment, body: read_body(edit reader, segment) })
      "UNZ" => return check_trailer(segment, count, Unb(header).reference)
      else => fail segment.problem("expected UNH or UNZ")
    }

    count += 1
  }
}

fn read_route(header: Segment) -> Route {
  if header.tag != "UNB" { fail header.problem("expected UNB") }
  unb = Unb(header)
  if unb.test_flag == "1" { fail header.problem("the interchange is marked as a test") }

  // These three are ASCII or Latin-1, which is how segments are read.
  if unb.character_set is not "UNOA" | "UNOB" | "UNOC" {
    fail header.problem("the character set must be UNOA, UNOB or UNOC")
  }

  if unb.sender.is_empty() or unb.recipient.is_empty() or unb.reference.is_empty() {
    fail header.problem("it needs a sender, a recipient and a reference")
  }

  Route {
    sender: read_address(header, unb.sender, unb.sender_qualifier),
    recipient: read_address(header, unb.recipient, unb.recipient_qualifier),
  }
}

fn read_address(header: Segment, id: Str, qualifier: Str) -> Address {
  Address { id: header.repeatable(id), qualifier: header.repeatable(qualifier) }
}

fn read_body(edit reader: Reader, header: Segment) -> List<Segment> {
  reference = Unh(header).reference
  var body = List<Segment>()
  loop {
    segment = reader.read() else fail header.problem("the file ends before its UNT")
    match segment.tag {
      "UNT" => {
        check_trailer(segment, body.size + 2, reference)  // UNH and UNT count too.
        return body
      }
      "UNA" | "UNB" | "UNH" | "UNZ" => fail segment.problem("expected UNT first")
      else => body.push(segment)
    }
  }
}

fn check_trailer(trailer: Segment, count: Int, reference: Str) {
  stated = Trailer(trailer)
  if stated.count.parse_digits(10) != count {
    fail trailer.problem("its count is \"{stated.count}\", but should be {count}")
  }

  if stated.reference != reference {
    fail trailer.problem("its reference is \"{stated.reference}\", but should be \"{reference}\"")
  }
}
