import widgets/tabs
import ../state
import ./finds_table { FindsTable }
import ./key_table { KeyTable }

type Listing = key_finds | all_finds

pub view Tables() {
  var listing = Listing.key_finds

  <section class="tables plate" aria-label="Lists of finds">
    <tabs.Tabs
      id="listings"
      aria-label="Lists"
      items={Listing.all}
      selected={@listing}
      on.select={@listing = value}
    >
      view label(it) {
        match it {
          :key_finds => "Key finds ({state.survey.key_finds.size})"
          :all_finds => "All finds ({state.study.finds.size})"
        }
      }
    </tabs.Tabs>
    <tabs.Panel id="listings" class="listing">
      match @listing {
        :key_finds => <KeyTable/>
        :all_finds => <FindsTable/>
      }
    </tabs.Panel>
  </section>
}
