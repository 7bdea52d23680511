// Tells apart files that had the same inode number during a scan. A disk may give a removed file's
// number to the very next one, as ext4 does.
import system { FileKind }
import ./clocks
import ./evidence { Birth, FileId, Sighting, Status }
import ./times { Instant }

// What has been seen of one file.
data Owner { kind: FileKind, changed: Instant, birth: Birth }

// The files that the scan has come across since it `started`.
pub type Register { started: Instant, owners: Map<FileId, Owner> }

pub fn Register.new(started: Instant) -> Register { Register { started, owners: Map() } }

// Whether the register has this sighting's kind, and any birth time, under its id.
pub spec fn Register.has(self, seen: Sighting) -> Bool {
  @owners.get(seen.status.id) is some(owner)
    and owner.kind == seen.status.kind
    and if seen.birth is :at(_) { owner.birth == seen.birth }
}

// Gives each sighting the latest generation of its inode number that it could be of. They have to
// come in the order that they were seen.
pub fn Register.identify(edit self, edit sightings: [Sighting]) {
  claim evidence.is_faithful(sightings, old sightings)
  claim every seen in sightings { @has(seen) }
  claim every seen: Sighting {
    if (old self).has(seen) { @has(seen) }
  }

  for edit sighting in sightings { sighting.status.id = @enter(sighting.status, sighting.birth) }
}

fn Register.enter(edit self, status: Status, birth: Birth) -> FileId {
  var next = status.id, latest: FileId? = none
  while @owners.get(next) is some(owner) {
    invariant if latest is some(id) {
      (id.device, id.inode) == (status.id.device, status.id.inode)
        and @owners.get(id) is some(same)
        and not same.is_other_than(status, birth, @started)
    }

    if not owner.is_other_than(status, birth, @started) { latest = next }
    next.generation += 1
  }

  id = latest else next
  if birth is :at(_) or @owners.get(id)?.birth is not some(:at(_)) {
    @owners[id] = Owner { kind: status.kind, changed: status.changed, birth }
  }

  id
}

fn Owner.is_other_than(self, status: Status, birth: Birth, started: Instant) -> Bool {
  if status.kind != @kind { return true }

  :at(born) = birth else return false
  if @birth is :at(own) { return born != own }

  // Failing that, a file is new if it was born after this one's last change. An old file's times
  // may be out of order too, so the birth has to be one that took place during the scan.
  born >= @changed + clocks.grid_of([@changed]).nanos and started <= born <= status.changed
}
