// Chooses the season and the district.
import icons { Icon }
import ../rules/calendar { Season }
import ../rules/town { District }
import ../state

pub view Toolbar() {
  <div class="toolbar">
    <div class="seasons">
      <SeasonStep by={-1} label="Previous season"><Icon name={icons.chevron_left}/></SeasonStep>
      <select aria-label="Season" value={state.season} on.change={state.choose_season(value)}>
        for season in calendar.seasons { <option value={season}>{calendar.label(season)}</option> }
      </select>
      <SeasonStep by={1} label="Next season"><Icon name={icons.chevron_right}/></SeasonStep>
    </div>
    <div class="districts" role="group" aria-label="District">
      <DistrictButton district={none}/>
      for district in District.all { <DistrictButton district={district}/> }
    </div>
  </div>
}

view SeasonStep(by: Int, label: Str, children: view()) {
  fn step() {
    if Season.of(state.season + by) is some(season) { state.choose_season(season) }
  }

  is_at_end = Season.of(state.season + by) is none

  <button class="icon ghost" aria-label={label} disabled={is_at_end} on.click={step()}>
    children()
  </button>
}

view DistrictButton(district: District?) {
  <button aria-pressed={state.district == district} on.click={state.choose_district(district)}>
    {district?.title else "Whole town"}
  </button>
}
