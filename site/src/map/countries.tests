const styles: [u8] = embed "../../style.css"

test "the map and the style sheet give a republic the same colors" (republic: Republic) {
  expect styles.contains(
    ".{republic.name} \{ --flag: {color_of(republic)}; --flag-ink: {ink_of(republic)} }"
  )
}
