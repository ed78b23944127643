// What the installer is told to do, and the orders that wait for its next call of `plan`.

import ./byte_set { Offset, Range }
import ./mirror { RequestId }

// Something for the installer to do.
pub type Order =
  // Request this range from the mirror `request.mirror`.
  | fetch(request: RequestId, range: Range)
  // Stop this request at `end`, since another mirror will fetch the rest. Its receipts follow suit.
  | shorten(request: RequestId, end: Offset)
  // Close this request. Anything more that it delivers is ignored.
  | cancel(RequestId)

fn Order.request(self) -> RequestId {
  match self {
    :fetch(request, _) | :shorten(request, _) | :cancel(request) => request
  }
}

pub type OrderQueue { waiting: List<Order> = [] }

pub fn OrderQueue.new() -> OrderQueue { OrderQueue {} }

pub fn OrderQueue.fetch(edit self, request: RequestId, range: Range) {
  @waiting.push(:fetch(request, range))
}

pub fn OrderQueue.shorten(edit self, request: RequestId, end: Offset) {
  @waiting.push(:shorten(request, end))
}

// Withdraws a request's waiting orders, and has the installer close it if it was ever given it.
pub fn OrderQueue.cancel(edit self, request: RequestId) {
  was_given = not @waiting.any(order => order is :fetch(id, _) and id == request)
  @waiting.retain(order => order.request() != request)
  if was_given { @waiting.push(:cancel(request)) }
}

pub fn OrderQueue.take_all(edit self) -> List<Order> { replace(edit @waiting, []) }
