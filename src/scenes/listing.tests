// Finding ids with --categories.
import tasks
import server/scenarios { Peers, checkpoint, run_command, write_file }
import ./support/fake_supplier { FakeSupplier }
import ./support/shop { choice_refusal, latest_edition, run_to_end, saved_state, with_supplier }
import ./support/stocks { with_shirts }

with scenarios, Peers = FakeSupplier.new()

test "the categories of the last edition's full catalog are listed, with their products" {
  with_shirts(() => {
    // What a later run has read doesn't count until it makes an edition.
    _ = choice_refusal([(18, :put_bare("polo", none)), (19, :delete("p1"))], "--only shrits")

    (state, since) = (saved_state(), checkpoint())
    run = run_command("--categories shop")
    expect run.exit_code == 0 and run.stderr == ""
    expect run.stdout.lines() == [
      `{"id":"toys","parent":null,"fields":{},"products":1,"published":0}`,
      `{"id":"wear","parent":null,"fields":{},"products":4,"published":2}`,
      `{"id":"hats","parent":"wear","fields":{},"products":1,"published":0}`,
      `{"id":"shirts","parent":"wear","fields":{},"products":2,"published":2}`,
      `{"id":"silk","parent":"shirts","fields":{},"products":1,"published":1}`,
    ]
    expect saved_state() == state
      and latest_edition() == 1
      and since.outgoing_calls("GET").is_empty()
  })
}

test "categories aren't listed without an edition, or from a state that's damaged or stale" {
  with_supplier(() => {
    message = match each(0..4) {
      0 => "has no edition"
      1 => {
        expect run_command("--only shrits shop").exit_code == 2
        "has no edition"
      }
      2 => {
        write_file("shop/state", "damaged")
        "is damaged"
      }
      else => {
        run_to_end()
        state = saved_state()
        run_to_end()
        write_file("shop/state", state)
        "is older than"
      }
    }

    run = run_command("--categories shop")
    expect run.exit_code == 3 and run.stdout == "" and run.stderr.contains(message)
  })
}

test "listing the categories and a run don't get in each other's way" {
  with_supplier(() => {
    run_to_end()
    before = run_command("--categories shop").stdout
    runs = simulate(only: [], () => {
      tasks.map_index(
        3,
        at => run_command(if at == 1 { "--only c2 shop" } else { "--categories shop" }),
      )
    })

    after = run_command("--categories shop").stdout
    expect runs.all(run => run.exit_code == 0) and before != after
    for at in [0, 2] { expect runs[at].stdout == before or runs[at].stdout == after }
  })
}
