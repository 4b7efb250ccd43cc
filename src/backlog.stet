// The output that the terminal hasn't taken yet.

// Frames are numbered from 1, without those that are dropped.
pub type FrameNumber = Int

pub shared port Backlog = BacklogState {
  add_output,
  add_frame,
  unsent_output,
  note_sent,
  is_stalled,
  end_stall,
  next_frame,
  has_shown,
}

pub type BacklogState {
  // This has at most one frame, which has to be finished since it may end inside an escape.
  unsent: List<u8> = [],
  frames_kept: Int = 0,
  has_dropped_frame: Bool = false,
}

pub fn BacklogState.new() -> BacklogState { BacklogState {} }

fn BacklogState.add_output(edit self, data: [u8]) { @unsent.extend(data) }

// A frame has only what changed since the last, so once one is dropped the rest are no use.
fn BacklogState.add_frame(edit self, frame: Str) {
  if @is_stalled() {
    @has_dropped_frame = true
  } else {
    @add_output(frame)
    @frames_kept += 1
  }
}

fn BacklogState.unsent_output(self) -> List<u8> { @unsent }

fn BacklogState.note_sent(edit self, size: Size) { @unsent.remove_range(0, size) }

fn BacklogState.is_stalled(self) -> Bool { @has_dropped_frame or not @unsent.is_empty() }

// Returns whether the screen has to be drawn afresh.
fn BacklogState.end_stall(edit self) -> Bool { replace(edit @has_dropped_frame, false) }

fn BacklogState.next_frame(self) -> FrameNumber { @frames_kept + 1 }

fn BacklogState.has_shown(self, frame: FrameNumber) -> Bool {
  frame < @frames_kept or (frame == @frames_kept and @unsent.is_empty())
}
