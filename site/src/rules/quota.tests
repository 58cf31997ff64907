import ../world/cables { link_of }
import ../world/jobs { Job }
import ../world/machines { Kind }

fn has_sockets_for_every_job(kept: [Machine]) -> Bool {
  Kind.all.all(kind => {
    plugs = Job.all.count(job => job.cable.kind() == kind)
      + kept.count(machine => link_of(machine)?.kind() == kind)
    plugs <= kept.filter(machine => machine.kind == kind).sum(machine => machine.sockets)
  })
}

test "it takes nine machines to keep every job on its own cable, which is one too many" {
  var fewest = 16
  for choice in 0..1 << 16 {
    kept = Machine.all.filter(machine => ((choice >> Int(machine)) & 1) == 1)
    if kept.size < fewest and has_sockets_for_every_job(kept) { fewest = kept.size }
  }

  expect fewest == 9 and quota == 8
}
