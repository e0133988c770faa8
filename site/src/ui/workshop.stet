// Makes the files for the workshop, one at a time and in a worker, so that drawing stays smooth.
import worker
import ../bench
import ../design { Design }
import ../download { Format }
import ../narrow { Limit }
import ./studio

// What was on the bench when a button was pressed.
data Request { format: Format, design: Design, limit: Limit }

pub data Receipt { name: Text, weak_spots: Int, limit: Limit }

var latest_request: Request? = none

pub live making: Format? = if produce_file.running { @in_hand } else { none }
var in_hand = Format.model

pub var last_saved: Receipt? = none

// A double click, or a key that's held down, asks for one file.
pub fn save(format: Format) {
  request = Request { format, design: studio.shown, limit: studio.limit }
  if produce_file.running and @latest_request == request { return }
  @latest_request = request
  produce_file(request)
}

action produce_file(request: Request) {
  queue if running

  Request { format, design, limit } = request
  @in_hand = format
  made = await worker.run(() => bench.file_for(format, design, limit))
    else bench.file_for(format, design, limit)
  Files.download(Files.from_bytes(made.name, format.content_type, made.bytes))
  @last_saved = Receipt { name: made.name, weak_spots: made.weak_spots, limit }
}
