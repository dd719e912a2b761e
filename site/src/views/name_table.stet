// Every feature's name in every release, side by side.
import fields
import extra/data_table
import ../manual/feature { Feature }
import ../manual/release { Release }

// A table's columns are fields, so there's one for each release. It's "" where there's no name.
pub data Names { id: Text, v1: Text, v2: Text, v3: Text, v4: Text, v5: Text, v6: Text }
pub Names is fields.Fields

fn names_of(feature: Feature) -> Names {
  names = Release.all.map(release => feature.name_in(release) else "")
  [v1, v2, v3, v4, v5, v6] = names else panic("There are six releases.")
  Names { id: feature.id, v1, v2, v3, v4, v5, v6 }
}

fn column_for(release: Release, is_chosen: Bool) -> data_table.Column {
  data_table.column(
    release.name,
    "{release.number} {release.nickname}",
    sortable: false,
    cell_class: if is_chosen { "chosen-release" } else { none },
  )
}

pub view NameTable(features: [Feature], release: Release, on.search: Text) {
  live rows = features.map(names_of)
  live columns = Release.all.map(other => column_for(other, other == release))
  live table = data_table.table(@rows, row => row.id, @columns, query: data_table.Query {
    page_size: features.size,
  })

  <data_table.Table table={@table} label="Names in each release" cards={false} class="names panel">
    view cell(row, field) {
      name = @table.cell_text(row, field)
      is_same = Release.from_name(field)?.previous() is some(previous)
        and @table.cell_text(row, previous.name) == name
      if name.is_empty() {
        <span class="muted">"–"</span>
      } else {
        <button class="plain" class.fresh={not is_same} on.click={on.search(name)}>{name}</button>
      }
    }
  </data_table.Table>
}
