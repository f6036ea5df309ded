// The report and the notebook appear just where the player has been pressing, and at a moment that
// they didn't choose. So at first they keep the pointer's presses from their buttons.
pub helper watch() {
  pub var are_likely = true

  task let_them_pass {
    await sleep(1s)
    @are_likely = false
  }
}
