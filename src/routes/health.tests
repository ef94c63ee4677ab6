import runtime
import server/scenarios { DiskFault, anonymous, set_disk_fault, start, stored_rows, wait }
import ../tests/scenes { ask, ask_from, home, is_allowed, laptop, sign_in_from, with_server }

with scenarios

fn health() -> Int { anonymous().get("/healthz").status() }

test "/healthz follows a disk that fills or fails, and is mended, with no more questions" {
  with_server(() => {
    sign_in_from(laptop, "ann")
    expect health() == 200
    (fault, status) = each((DiskFault.full, 507), (DiskFault.error, 503))
    set_disk_fault(fault)
    expect ask_from(laptop, "ann", home).status() == status
    wait(30s)
    expect health() == 503

    set_disk_fault(:ok)
    wait(30s)
    expect health() == 200 and is_allowed(ask_from(laptop, "ann", home))
  })
}

test "/healthz stays ok while unknown devices are turned away for memory" {
  with_server(() => {
    runtime.simulate_memory_shortage(true)
    for _ in 0..10 {
      expect ask("ann", home).status() == 507
      wait(4s)
      expect health() == 200
    }
  })
}

// A question fails or is answered as the disk is, whether or not any were asked before it.
type Disk = ok | full | error
data Spell { disk: Disk, is_memory_short: Bool, is_restarted: Bool, is_asked: Bool, extra: u8 }
type Spells = List<Spell> where 2 <= it.size <= 5

test "after 30 seconds, /healthz is ok just if the disk would save a question" (spells: Spells) {
  set_time_limit(120s)
  with_server(() => {
    for i, spell in spells {
      // It may not be able to start on a disk that fails.
      if spell.is_restarted {
        set_disk_fault(:ok)
        start([])
      }

      set_disk_fault(
        to: match spell.disk {
          :ok => :ok
          :full => :full
          :error => :error
        },
        optional: true,
      )

      runtime.simulate_memory_shortage(spell.is_memory_short)
      if spell.is_asked { _ = ask("user{i}", home) }
      wait(30s + 50ms * spell.extra)
      expect health() == if spell.disk is :ok { 200 } else { 503 }

      runtime.simulate_memory_shortage(false)
      if spell.is_asked {
        expect (ask("user{i}", home).status() == 200) == (spell.disk is :ok)
      }
    }
  })
}

test "/healthz follows the disk even if memory was short before anything could be saved" {
  with_server(() => {
    set_disk_fault(:full)
    runtime.simulate_memory_shortage(true)
    wait(30s)
    expect health() == 503 and stored_rows("probes").is_empty()
    set_disk_fault(:ok)
    wait(30s)
    expect health() == 200 and stored_rows("probes").is_empty()
  })
}
