// Runs the search for the cheapest split in a worker, so that it never holds up the page.
import worker
import widgets/toasts
import ./rules/cheapest_split { SplitAnswer, SplitOutcome }
import ./workspace

type Ending = answered(SplitAnswer) | no_worker | canceled | outdated

// This outlasts a move to another section, and so does its toast.
pub action find_cheapest_split() {
  skip if running

  asked = workspace.newest()
  (setup, start) = (asked.setup, asked.split)
  ending = await race(
    () => {
      answer = (await worker.run(() => SplitAnswer(setup, start))) else return Ending.no_worker
      Ending.answered(answer)
    },
    () => await race(
      () => {
        await until workspace.setup != setup or workspace.current_split != start
        Ending.outdated
      },
      () => {
        _ = await toasts.show_with_button(
          "Searching for the cheapest split…",
          "Cancel",
          duration: 0s,
        )
        Ending.canceled
      },
    ),
  )

  match ending {
    :answered(answer) => report(workspace.take_split_answer(answer))
    :outdated => report(:outdated)
    :no_worker => toasts.show(
      "The search couldn't be loaded. Check your connection, and try again.",
      kind: :error,
    )
    :canceled => {}
  }
}

fn report(outcome: SplitOutcome) {
  match outcome {
    :improved(_) => {}
    :outdated => toasts.show("The budget has changed, so the search was stopped.")
    :already_cheapest =>
      toasts.show("No split is cheaper, with the reserve and the locked shares as they are.")
    :impossible if workspace.hopeless_error is not none => toasts.show(
      "No split has a whole kit. Even the best instruments are too coarse.",
      kind: :warning,
    )
    :impossible => toasts.show(
      "No split has a whole kit. Free a locked share or some reserve, or add an instrument.",
      kind: :warning,
    )
  }
}
