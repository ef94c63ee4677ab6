import runtime
import server/scenarios { DiskFault, anonymous, set_disk_fault, wait }
import ./scenes { ask, ask_from, home, is_allowed, laptop, sign_in_from, with_server }

with scenarios

fn health() -> Int { anonymous().get("/healthz").status() }

test "/healthz follows a disk that fills or fails, and is mended, with no more questions" {
  with_server(() => {
    sign_in_from(laptop, "ann")
    expect health() == 200
    (fault, status) = each((DiskFault.full, 507), (DiskFault.error, 503))
    set_disk_fault(fault)
    expect ask_from(laptop, "ann", home).status() == status
    wait(30s)
    expect health() == 503

    set_disk_fault(:ok)
    wait(30s)
    expect health() == 200 and is_allowed(ask_from(laptop, "ann", home))
  })
}

test "/healthz stays ok while unknown devices are turned away for memory" {
  with_server(() => {
    runtime.simulate_memory_shortage(true)
    for _ in 0..10 {
      expect ask("ann", home).status() == 507
      wait(4s)
      expect health() == 200
    }
  })
}
