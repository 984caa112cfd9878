// Draws whichever form is open.
import ../state/editor
import ./outcome_form { OutcomeForm }
import ./pair_forms { ClutchForm, PairForm }
import ./place_forms { FosterForm, IncubatorForm, PensForm }
import ./species_form { SpeciesForm }

pub view OpenForm() {
  current = editor.current else return

  match current {
    :pair(id) => <PairForm id={id}/>
    :clutch(pair, number) => <ClutchForm pair={pair} clutch={number}/>
    :outcome(egg) => <OutcomeForm egg={egg} key={egg.id}/>
    :foster(id) => <FosterForm id={id}/>
    :incubator(id) => <IncubatorForm id={id}/>
    :pens => <PensForm/>
    :species => <SpeciesForm is_new_season={false}/>
    :new_season => <SpeciesForm is_new_season={true}/>
  }
}
