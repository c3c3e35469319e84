// The record of every link that has been logged.
import icons { Icon }
import extra/data_table { DataTable, Query }
import widgets/relative_time { RelativeTime }
import ../../src/account
import ../../src/links { Link }
import ../../src/people
import ./emails { Email, Emails, emails_of }
import ./layout { Shell }
import ./link_parts { LinkButtons, LinkNote, StatusBadge, link_name }
import ./team_link { TeamLink }
import ./tip_button { ReportButton }

view LinksScreen(
  edit search: Text = "",
  edit filter: Text = "",
  edit sort: Text = "",
  edit page: Int = 1,
  edit page_size: Int = 25,
) at "/links" in Shell {
  live found = await Server.links.search(Query {
    search: @search,
    filter: @filter,
    sort: @sort,
    page: @page,
    page_size: @page_size,
  })

  live is_coordinator = await Server.account.is_coordinator()

  live query = Query {
    search: @search,
    filter: @filter,
    sort: @sort,
    page: @page,
    page_size: @page_size,
  }

  live columns = [
    data_table.column("from", "Link", cell_class: "wrap"),
    data_table.column("status", "Status", filter: true, cell_class: "card-top"),
    data_table.column("logged.team.name", "Team"),
    data_table.column("logged.at", "Logged"),
    data_table.column("confirmed.rider", "Confirmed by", sortable: false),
    data_table.actions_column("What you can do", width: 210),
  ]
  live table = data_table.table(
    @found.rows,
    link => link.id,
    @columns,
    @query,
    default_sort: "-logged.at",
    server_total: @found.total,
    is_loading: @found.query != @query,
    on.query: (@search, @filter, @sort, @page, @page_size) = value.parts(),
  )

  <title>"Links"</title>
  <header>
    <hgroup>
      <h1>"Links"</h1>
      <p>"Each belongs to the first team to log it, in either direction."</p>
    </hgroup>
    <a class="button wide-only" href="/links.csv" download="accra-links.csv">
      <Icon name={icons.download}/>"Download confirmed links"
    </a>
  </header>
  if @is_coordinator {
    <TableWithEmails table={@table}/>
  } else {
    <LinksTable table={@table} addresses={Emails()}/>
  }
}

// A rider would be refused this query, so it has a view of its own.
view TableWithEmails(table: data_table.table<Link>) {
  live everyone = Server.people.list()
  live addresses = emails_of(@everyone else [])

  <LinksTable table={table} addresses={@addresses}/>
}

view LinksTable(table: data_table.table<Link>, addresses: Emails) {
  <DataTable table={table} label="Links" empty="Nobody has logged a link yet.">
    view cell(link, field) {
      <LinkCell link={link} field={field} addresses={addresses}/>
    }
  </DataTable>
}

view LinkCell(link: Link, field: Str, addresses: Emails) {
  match field {
    "from" => <div><strong>{link_name(link)}</strong><LinkNote link={link}/></div>
    "status" => <StatusBadge status={link.status}/>
    "logged.team.name" => <TeamLink team={link.logged.team}/>
    "logged.at" => <span>
      "{link.logged.rider}, " <RelativeTime at={link.logged.at} is_past={true}/>
      <Email account_id={link.logged.account_id} emails={addresses}/>
    </span>
    "confirmed.rider" => {
      if link.confirmed is some(ride) {
        <span>
          "{ride.rider} ({ride.team.name})" <Email account_id={ride.account_id} emails={addresses}/>
        </span>
      }
    }
    else => <div class="row-buttons">
      <LinkButtons link={link}/>
      if not link.may_strike and not link.may_take_back and link.status != :struck {
        <ReportButton link={link}/>
      }
    </div>
  }
}
