// Tabs that share reader ids use a story over a network that loses, delays and repeats requests and
// answers. This knows nothing of how pages are chosen, and only looks at what reaches each screen.

import random
import /comment_tree { ReaderId, Story }
import /core/layout { MarkerId }
import /core/page { Budget }
import /core/tree { CommentId }
import /core/view { Answer, Receipt }

type Call = open | open_at(CommentId) | expand(MarkerId) | reveal(CommentId) | resend

// `held` is the receipt that the tab had when it asked.
type Request { tab: Int, held: Receipt?, call: Call }

// `removed` has all that had been removed when the answer was made.
type Response { request: Request, answer: Answer, removed: Set<CommentId> }

type Tab {
  reader: ReaderId,
  held: Receipt? = none,
  // Its comments and placeholders, and whether each is in full.
  comments: Map<CommentId, Bool> = Map(),
  markers: List<MarkerId> = [],
}

// A comment's id is its position in `parents`.
type Site {
  story: Story = Story.new(0),
  parents: List<CommentId?> = [],
  removed: Set<CommentId> = Set(),
  tabs: List<Tab>,
  requests: List<Request> = [],
  responses: List<Response> = [],
}

fn Site.add(edit self, edit rng: random.Rng) {
  parent = if @parents.is_empty() or rng.below(3) == 0 { none } else { rng.below(@parents.size) }
  @story.add(@parents.size, parent)
  @story.set_score(@parents.size, rng.below(5))
  @parents.push(parent)
}

fn Site.remove(edit self, id: CommentId) {
  @story.remove(id)
  @removed.add(id)
}

// The views are lost, but the screens and the network carry on.
fn Site.restart(edit self, first_serial: Size) {
  @story = Story.new(first_serial)
  for id, parent in @parents { @story.add(id, parent) }
  for id in @removed { @story.remove(id) }
}

fn Site.ask(edit self, tab: Int, edit rng: random.Rng) {
  target = rng.below(@parents.size)
  call: Call = match rng.below(if @tabs[tab].held is none { 4 } else { 12 }) {
    0 => :open
    1 => :open_at(target)
    2..=4 => :resend
    5..=7 => :reveal(target)
    else => if rng.choice(@tabs[tab].markers) is some(marker) { :expand(marker) } else { :open }
  }

  @requests.push(Request { tab, held: @tabs[tab].held, call })
}

fn Site.call(edit self, request: Request, budget: Budget) -> Answer {
  reader = @tabs[request.tab].reader
  match request.call {
    :open => @story.open(reader, budget)
    :open_at(target) => @story.open_at(reader, target, budget)
    :expand(marker) => @story.expand(reader, request.held else panic("a blank tab"), marker, budget)
    :reveal(target) => @story.reveal(reader, request.held else panic("a blank tab"), target, budget)
    :resend => @story.resend(reader, request.held)
  }
}

fn Site.serve(edit self, request: Request, edit rng: random.Rng) {
  budget = Budget { rows: 3 + rng.below(4), branch_rows: 2 + rng.below(3) }
  answer = @call(request, budget) catch _ { return }
  @responses.push(Response { request, answer, removed: @removed })
}

// Applies an answer as README.md says to, and checks that it does the screen no harm.
fn Site.deliver(edit self, response: Response) {
  edit tab = @tabs[response.request.tab]
  if tab.held != response.request.held { return }

  answer = response.answer
  if answer.started_view { tab = Tab { reader: tab.reader } }
  tab.held = answer.receipt
  if answer.used_marker is some(used) {
    expect tab.markers.has(used)
    tab.markers.retain(marker => marker != used)
  }

  for row in answer.rows {
    match row.content {
      :comment(id) | :placeholder(id) => {
        expect not tab.comments.has(id)
        if @parents[id] is some(parent) { expect tab.comments.has(parent) }
        tab.comments[id] = row.content is :comment(_)
      }
      :marker(marker) => tab.markers.push(marker.id)
    }
  }

  for id in answer.removed {
    expect tab.comments.get(id) == true
    tab.comments[id] = false
  }

  for id, is_in_full in tab.comments { expect not (is_in_full and response.removed.has(id)) }
}

// Brings a tab into step as README.md says to, and has it expand every marker with nothing lost.
fn Site.recover(edit self, tab: Int, budget: Budget) {
  @call_at_once(tab, :resend, budget) catch _ { @call_at_once(tab, :open, budget) }
  while @tabs[tab].markers.last() is some(marker) { @call_at_once(tab, :expand(marker), budget) }
}

fn Site.call_at_once(edit self, tab: Int, call: Call, budget: Budget) {
  request = Request { tab, held: @tabs[tab].held, call }
  answer = @call(request, budget)
  @deliver(Response { request, answer, removed: @removed })
}

// Takes a message off the network, which is usually the newest. It may be lost, or stay there to
// arrive again.
fn receive<T: Copy>(edit messages: List<T>, edit rng: random.Rng) -> T? {
  if messages.is_empty() { return none }

  at = if rng.below(4) == 0 { rng.below(messages.size) } else { messages.size - 1 }
  if rng.below(8) == 0 { return messages[at] }
  message = messages.remove(at)
  if rng.below(8) == 0 { none } else { message }
}

test "no answer gives a screen an orphan or a repeat, or leaves a removed comment in full" (
  seed: u32,
) {
  set_time_limit(120s)
  var rng = random.new(seed)
  var site = Site { tabs: List.filled_by(1 + rng.below(4), _ => Tab { reader: rng.below(2) }) }
  for _ in 0..=rng.below(30) { site.add(edit rng) }

  for step in 1..=150 {
    match rng.below(50) {
      0..=9 => site.add(edit rng)
      10..=19 => site.remove(rng.below(site.parents.size))
      20 => site.story.trim_views(rng.below(2))
      21 => site.restart(step * 1_000_000)
      else => {}
    }

    if rng.below(5) > 0 { site.ask(rng.below(site.tabs.size), edit rng) }
    if rng.below(8) > 0 and receive(edit site.requests, edit rng) is some(request) {
      site.serve(request, edit rng)
    }

    if rng.below(4) > 0 and receive(edit site.responses, edit rng) is some(response) {
      site.deliver(response)
    }
  }

  for tab in 0..site.tabs.size { site.recover(tab, Budget { rows: 5, branch_rows: 3 }) }
}
