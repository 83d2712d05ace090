// What painting does to a space.
import ./spaces { Lease, Space }

pub type Brush = lease(Lease) | vacate | tray | wire

pub fn Brush.applied_to(self, space: Space) -> Space {
  match self {
    :lease(lease) => Space { ..space, lease }
    :vacate => Space { ..space, lease: none }
    :tray => Space { ..space, has_tray: true }
    :wire => Space { ..space, has_tray: false }
  }
}
