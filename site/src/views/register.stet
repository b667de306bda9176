// Everyone in the joined tree, as a table to search and sort.
import fields
import extra/data_table { DataTable }
import ../rules/dates { Date }
import ../rules/details { kept_text, name_of }
import ../rules/joined
import ../rules/record { Id }
import ../state/project
import ../state/review
import ../wording
import ./credit { Source, credit_name }

pub data Listing { id: Id, name: Text, born: Int?, birthplace: Text, source: Text }
pub Listing is fields.Fields

fn listing_of(id: Id) -> Listing {
  birth = Date.read(kept_text(project.work, id, :born))
    else Date.read(kept_text(project.work, id, :baptized))
  Listing {
    id,
    name: name_of(project.work, id),
    born: birth?.year,
    birthplace: kept_text(project.work, id, :birthplace),
    source: credit_name(joined.credit_for(project.work, id)),
  }
}

pub view Register() {
  live listings = joined.people(project.work).map(id => listing_of(id))
  live columns = [
    data_table.column("name", "Name"),
    data_table.column("born", "Lived"),
    data_table.column("birthplace", "Birthplace"),
    data_table.column("source", "Research", filter: true),
  ]
  live table = data_table.table(@listings, it => "{it.id}", @columns, default_sort: "born")

  <div class="register">
    <DataTable table={@table} label="People">
      view cell(listing, field) {
        match field {
          "name" => <button class="link" on.click={review.open_person(listing.id)}>
            {listing.name}
          </button>
          "born" => "{wording.lifespan(project.work, listing.id)}"
          "source" => <Source credit={joined.credit_for(project.work, listing.id)}/>
          else => "{listing.birthplace}"
        }
      }
    </DataTable>
  </div>
}
