import router
import ../manual/release { Release }

// Opens a section over the page, as it's worded in `as_of`. Back closes it again.
pub view SectionLink(id: Str, as_of: Release, children: view()) {
  live address = router.with_current_query("/?section={id}&as_of={as_of.name}")

  // An ordinary link would scroll the results to the top.
  <a
    class="section-link"
    href={@address}
    on.click={
      if event.ctrl or event.meta or event.shift { return }
      event.prevent_default()
      router.step(@address)
    }
  >
    children()
  </a>
}
