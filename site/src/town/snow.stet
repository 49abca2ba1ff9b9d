// Where all the snow is. Other modules can only move it through these methods, so none of them can
// make any or lose any. A unit is a shovelful, and a hundred of them lie a centimeter deep on a
// patch.
import ./plan { StreetId }

// Each street is cut into patches, and each patch has its own stretch of bank.
pub const patches_per_street = 16
pub const patch_count = plan.street_count * patches_per_street

pub type PatchId = Int where 0 <= it < patch_count
pub type Amount = Int where it >= 0

// Every unit of fallen snow lies on a road, sits in a bank or has been hauled away.
pub type Snow {
  pub readonly road: List<Amount>,
  pub readonly bank: List<Amount>,
  pub readonly hauled: Amount = 0,
  pub readonly fallen: Amount = 0,
} where road.size == patch_count and bank.size == patch_count
  claim @fallen == @road.sum() + @bank.sum() + @hauled

pub fn Snow.new() -> Snow {
  claim result.fallen == 0

  Snow { road: List.filled(patch_count, 0), bank: List.filled(patch_count, 0) }
}

pub fn Snow.fall(edit self, patch: PatchId, amount: Amount) {
  claim @fallen == old @fallen + amount and @road[patch] == (old @road)[patch] + amount
  claim every other in 0..patch_count { other == patch or @road[other] == (old @road)[other] }
  claim @bank == old @bank and @hauled == old @hauled

  @road[patch] += amount
  @fallen += amount
}

// Pushes all that's on a patch into the bank beside it.
pub fn Snow.scrape(edit self, patch: PatchId) {
  claim @road[patch] == 0 and @bank[patch] == (old @bank)[patch] + (old @road)[patch]
  claim every other in 0..patch_count {
    other == patch or (@road[other] == (old @road)[other] and @bank[other] == (old @bank)[other])
  }

  claim @fallen == old @fallen and @hauled == old @hauled

  @bank[patch] += @road[patch]
  @road[patch] = 0
}

// Loads as much of a bank as there's `room` for, and returns how much that was.
pub fn Snow.haul(edit self, patch: PatchId, room: Amount) -> Amount {
  claim result == min(room, (old @bank)[patch])
  claim @bank[patch] == (old @bank)[patch] - result and @hauled == old @hauled + result
  claim every other in 0..patch_count { other == patch or @bank[other] == (old @bank)[other] }
  claim @road == old @road and @fallen == old @fallen

  load = min(room, @bank[patch])
  @bank[patch] -= load
  @hauled += load
  load
}

pub fn first_patch(street: StreetId) -> PatchId { street * patches_per_street }

// The patch that's this far from a street's start. Past either end, it's the last one there.
pub fn patch_at(street: StreetId, along: F32) -> PatchId {
  share = along / plan.streets[street].length
  first_patch(street) + (share * patches_per_street).to_int_clamped(0, patches_per_street - 1)
}

// A street is as bad as its deepest patch.
pub fn Snow.depth(self, street: StreetId) -> Amount {
  claim every k in 0..patches_per_street { @road[first_patch(street) + k] <= result }
  claim any k in 0..patches_per_street { @road[first_patch(street) + k] == result }

  first = first_patch(street)
  @road[first..first + patches_per_street].max() else panic("a street has patches")
}

pub fn Snow.banked(self, street: StreetId) -> Int {
  first = first_patch(street)
  @bank[first..first + patches_per_street].sum()
}
