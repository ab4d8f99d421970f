// The roots that have money to spare, in the order that they spend it. The farthest money goes
// first, so that it gathers up the rest on its way.
import ./labels { Label }

// There are no roots above the `highest` label.
pub type RichRoots { by_label: List<Deque<Size>>, highest: Size }

pub fn RichRoots.new() -> RichRoots { RichRoots { by_label: [Deque()], highest: 0 } }

pub fn RichRoots.push(edit self, root: Size, label: Label) {
  while @by_label.size <= label { @by_label.push(Deque()) }
  @by_label[label].push_back(root)
  @highest = max(@highest, Int(label))
}

pub fn RichRoots.pop(edit self) -> Size? {
  loop {
    if @by_label[@highest].pop_front() is some(root) { return root }

    // The same roots pass through label after label, so empty queues mustn't keep their room.
    @by_label[@highest].shrink_to_fit()
    if @highest == 0 { return none }
    @highest -= 1
  }
}
