// The one way to save anything but the sill. The page's claim about storage lets it off, so it's in
// a file that can't see the sill's slot, and it can't be given that either.
import json { Json }
import storage
import ./species { Species }

// A value that holds none of a plant's past.
pub trait Setting {}

pub Species is Setting
pub Text is Setting

pub fn save<T: Setting + Json + Copy + Owned>(slot: storage.slot<T>, value: T) { slot.set(value) }
