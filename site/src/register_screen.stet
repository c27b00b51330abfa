// Every correction, whatever has become of it.
import extra/data_table { Query }
import ../../src/account
import ../../src/register
import ./corrections_table { CorrectionsTable }
import ./layout { HandInLink, Shell }

// The search and the filters are in the address, so Back from a correction returns to the same
// rows.
view RegisterScreen(
  edit search: Text = "",
  edit filter: Text = "",
  edit sort: Text = "",
  edit page: Int = 1,
  edit page_size: Int = 25,
) at "/corrections" in Shell {
  live me = await Server.account.me()
  live entries = await Server.register.all()
  live query = Query {
    search: @search,
    filter: @filter,
    sort: @sort,
    page: @page,
    page_size: @page_size,
  }

  <title>"Corrections"</title>
  <header>
    <hgroup>
      <h1>"Corrections"</h1><p>"Every mistake that has been handed in, and what became of it."</p>
    </hgroup>
    if @me.role.may(:hand_in) { <HandInLink href="/hand-in"/> }
  </header>
  <CorrectionsTable
    entries={@entries}
    query={@query}
    on.query={(@search, @filter, @sort, @page, @page_size) = value.parts()}
  />
}
