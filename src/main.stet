// failover run --out FOLDER --primary URL --backup URL --cards FOLDER --quality NAME:BANDWIDTH...
// failover order --out FOLDER SOURCE
// failover status --out FOLDER
// failover end --out FOLDER
//
// Keeps a live HLS playlist in FOLDER/public growing from two redundant encoders.
import cli
import client
import io
import settings
import system
import ./feed { Feed }
import ./folder/order_file
import ./folder/outlet { Outlet }
import ./folder/refusal { Refusal }
import ./folder/sighting
import ./ladder { Ladder, Positive, Quality }
import ./listing
import ./messages { Backlog, Messages }
import ./offers
import ./orders { Choice }
import ./policy { Policy }
import ./status
import ./timeline { Encoder }
import ./transport_stream
import ./window
import ./worker
import ./worker/fetching { Sources }

// However costly an encoder's lists are, they aren't read on the core that publishes.
claim before listing.parse(_) inside feed.on_other_core { true }
claim before offers.common(_, _) inside feed.on_other_core { true }

// Keeps a live playlist growing from two redundant encoders.
data Failover { command: Command }

type Command =
  | run(Options)  // publish until stopped, carrying on from any earlier run
  | order(source: Text, Broadcast)  // choose what's on air: primary, backup, card or auto
  | status(Broadcast)  // say what's on air, and how the worker and the encoders are doing
  | end(Broadcast)  // tell players that the broadcast is over

data Options {
  out: cli.File,           // the broadcast's folder, whose public/ is for viewers
  primary: cli.Setting,    // the main encoder's list, with QUALITY in place of a quality's name
  backup: cli.Setting,     // the same for the other encoder
  cards: cli.File,         // a folder with the holding card for each quality, as NAME.ts
  qualities: List<Text>,   // NAME:BANDWIDTH or NAME:BANDWIDTH:WIDTHxHEIGHT, once for each quality
  segment: Positive = 2,   // the length of the encoders' longest segment, to the nearest second
  card_length: Duration?,  // how long the card plays, if that isn't one segment
  patience: Duration?,     // how late a segment may be, if that isn't one segment
  window: Duration?,       // how long the short lists play, if that isn't ten segments
}

data Broadcast {
  out: cli.File,  // the broadcast's folder
}

Failover is cli.Cli { command as "COMMAND" }
Broadcast is cli.Cli { out as "--out FOLDER" }

Options is cli.Cli {
  out as "--out FOLDER"
  primary as "--primary URL"
  backup as "--backup URL"
  cards as "--cards FOLDER"
  qualities as "--quality QUALITY"
  segment as "--segment SECONDS"
  card_length as "--card-length DURATION"
  patience as "--patience DURATION"
  window as "--window DURATION"
}

data BadSetting { message: Text }

fn check(is_fine: Bool, message: Str) {
  if not is_fine { fail BadSetting { message } }
}

fn read_policy(options: Options) -> Policy {
  qualities = options.qualities.map(text => {
    Quality.parse(text)
      else fail BadSetting { message: "--quality {text} isn't like 720p:3000000:1280x720" }
  })

  check(not qualities.is_empty(), "there has to be a --quality")

  // Some disks don't tell capitals apart, and each name is a folder.
  names = Set.of(qualities.map(quality => quality.name.lower_ascii()))
  check(names.size == qualities.size, "two qualities have the same name")

  ladder = Ladder { qualities, target_seconds: options.segment }
  card_length = options.card_length else ladder.target()
  patience = options.patience else ladder.target()
  check(
    card_length > timeline.tolerance and ladder.allows(card_length),
    "--card-length has to be over {timeline.tolerance}, and no longer than a segment",
  )
  check(patience > 0s, "--patience has to be over 0s")

  policy = Policy { ladder, card_length, patience }
  check(card_length <= policy.max_lag(), "--card-length can't be over a segment plus the patience")
  policy
}

fn read_window(options: Options, ladder: Ladder) -> Duration {
  length = options.window else window.default_for(ladder)
  least = window.least_for(ladder)
  check(length >= least, "--window has to be at least three segments, which is {least}")
  length
}

fn open_feed(encoder: Encoder, address: cli.Setting, policy: Policy) -> Feed {
  bad_address = BadSetting {
    message: "--{encoder} has to be an http or https URL, with {feed.placeholder} after its host",
  }

  template = settings.parse_url(address.setting()) else fail bad_address
  Feed.new(encoder, template, policy.ladder, policy.fetch_limit()) else fail bad_address
}

// The cards are read at the start, so that a missing one isn't discovered during an outage.
fn read_card(folder: Path, quality: Quality) -> List<u8> {
  card = io.read("{folder}/{quality.name}.ts") catch e { fail BadSetting { message: e.text() } }
  check(transport_stream.is_whole(card), "the card {quality.name}.ts isn't a whole MPEG-TS file")
  card
}

fn run(options: Options) {
  policy = read_policy(options)
  window_length = read_window(options, policy.ladder)
  sources = Sources {
    primary: open_feed(:primary, options.primary, policy),
    backup: open_feed(:backup, options.backup, policy),
    cards: policy.ladder.qualities.map(quality => read_card(options.cards.path(), quality)),
  }

  order = order_file.read(options.out.path())
  var broadcast = Outlet.open(options.out.path(), policy.ladder, window_length)

  // The runtime warns of each TLS handshake that fails, which the worker logs as a lost list
  // anyway.
  if sources.primary.uses_tls() or sources.backup.uses_tls() { messages.silence_runtime() }

  // The worker logs an encoder's trouble once, where the client would log it at every poll.
  with Http = client.new_pool(quiet: true) { worker.run(policy, sources, order, edit broadcast) }
}

fn give_order(folder: Path, source: Str) {
  choice = Choice.from_name(source)
    else fail BadSetting { message: "the source {source} isn't primary, backup, card or auto" }

  Console.print(status.heading(choice, order_file.give(folder, choice)))
}

fn print_status(folder: Path) {
  seen = sighting.inspect(folder)
  Console.print(status.describe(order_file.read(folder).choice, seen, Clock.now()))
}

fn carry_out(command: Command) -> u8 {
  {
    match command {
      :run(options) => run(options)
      :order(source, broadcast) => give_order(broadcast.out.path(), source)
      :status(broadcast) => print_status(broadcast.out.path())
      :end(broadcast) => outlet.end(broadcast.out.path())
    }
  } catch e {
    return match e {
      BadSetting(bad) => refuse(2, system.unquoted_line(bad.message))
      Refusal(refusal) => refuse(1, refusal.message)
      io.Error(reason) => refuse(1, "{reason}")
    }
  }

  0
}

fn refuse(exit_code: u8, reason: LogLine) -> u8 {
  Messages.add("failover: {reason}")
  exit_code
}

pub fn main() -> u8 {
  Failover { command } = cli.read<Failover>("failover") catch e { return cli.report(e) }
  with Messages = Backlog.new() { messages.write_during(() => carry_out(command)) }
}
