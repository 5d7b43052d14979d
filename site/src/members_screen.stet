// Everyone in the forum, and who vouched for them.
import avatar { Avatar }
import locale
import extra/data_table { FilterOption }
import ../../src/profiles { ListedStanding }
import ./layout { Shell }

table label_of(standing: ListedStanding) -> Str {
  :regular  => "Regular"
  :vouched  => "Has a sponsor"
  :in_queue => "Needs a sponsor"
}

view MembersScreen() at "/members" in Shell {
  live everyone = await Server.profiles.everyone()
  live standings =
    ListedStanding.all.map(it => FilterOption { value: it.name, label: label_of(it) })
  live columns = [
    data_table.column("name", "Name"),
    data_table.column("place", "Standing", options: @standings),
    data_table.column("sponsor", "Vouched for by"),
    data_table.column("posts", "Posts"),
    data_table.column("joined_at", "Joined"),
  ]
  live members = data_table.table(@everyone, member => member.id, @columns, default_sort: "name")

  <title>"Members"</title>
  <h1>"Members"</h1>
  <data_table.DataTable table={@members} label="Members">
    view cell(member, field) {
      match field {
        "name" => <span class="person">
          <Avatar name={member.name}/>
          <a class="row-link" href="/members/{member.id}">{member.name}</a>
        </span>
        "place" => <span
          class="badge"
          class.success={member.place is :vouched}
          class.warning={member.place is :in_queue}
        >
          {label_of(member.place)}
        </span>
        "sponsor" if not member.sponsor.is_empty() => <span class="person">{member.sponsor}</span>
        "joined_at" => "{locale.moment_date(member.joined_at)}"
        else => "{@members.cell_text(member, field)}"
      }
    }
  </data_table.DataTable>
}
