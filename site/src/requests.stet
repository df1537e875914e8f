// What the viewer has asked for since the last frame.
import ./world { Request }

var waiting: List<Request> = []

pub fn send(request: Request) { @waiting.push(request) }

pub fn take_all() -> List<Request> {
  if @waiting.is_empty() { [] } else { replace(edit @waiting, []) }
}
