// The steps that generated stories are made of.
import server/scenarios { HostProcess, read_file, write_file }
import ./miller { open_screen, type_and_wait }

// What can happen at the small mill. Each change to a file is followed by a reload. A move ends
// with Esc, since if its lane was empty, Enter has picked up another stream.
pub table Act                | keys: Str {
  print                      | "p\x1b"
  brown_to_white             | "hhlkkk h\r\x1b"
  brown_to_feed              | "hhlkkk l\r\x1b"
  white_to_brown             | "hhjjj l\r\x1b"
  white_to_feed              | "hhjjj ll\r\x1b"
  undo                       | "u"
  save                       | "w"
  reload                     | "r"
  change_a_flow              | "r"
  change_a_limit             | "r"
  change_too_little_to_print | "r"
  spoil_the_sheet            | "r"
  restart                    | ""
}

pub fn Act.play(self, edit running: HostProcess) {
  match self {
    :change_a_flow => toggle("mill/streams.csv", "C1,1000,", "C1,900,")
    :change_a_limit => toggle("mill/grades.csv", ",0.5,", ",0.39,")
    :change_too_little_to_print => toggle("mill/streams.csv", "Bran,500,16,", "Bran,500,16.0001,")
    :spoil_the_sheet => write_file("mill/spouts.txt", "hello")
    :restart => {
      running.type_text("\x03")
      expect running.wait_for_exit(1s) == 130
      running = open_screen()
    }
    else => {}
  }

  type_and_wait(running, @keys)
}

fn toggle(file: Str, one: Str, other: Str) {
  text = read_file(file) else panic("the table is there")
  write_file(
    file,
    if text.contains(one) { text.replace(one, other) } else { text.replace(other, one) },
  )
}
