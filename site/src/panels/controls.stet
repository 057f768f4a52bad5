// The buttons that set the pace, start a new bay, open the help, change the chart and pick a house.
import icons { Icon }
import widgets/dialog
import widgets/menus
import ../rules/bay
import ../session { Pace }
import ../viewing
import ./help

table pace_icon(pace: Pace) -> icons.Drawing {
  :paused => icons.pause
  :normal => icons.play
  :fast   => icons.fast_forward
}

pub view TimeControls() {
  <div class="panel time-controls" role="group" aria-label="Time">
    for pace in Pace.all {
      <button
        class="ghost icon"
        aria-label={pace.label}
        data-tip={pace.label}
        aria-pressed={session.pace == pace}
        on.click={session.set_pace(pace)}
      >
        <Icon name={pace_icon(pace)}/>
      </button>
    }
    <button class="ghost icon" aria-label="New bay" data-tip="New bay" on.click={ask_for_new_bay()}>
      <Icon name={icons.rotate_ccw}/>
    </button>
    <button class="ghost icon" aria-label="Help" data-tip="How to play" on.click={help.open()}>
      <Icon name={icons.info}/>
    </button>
  </div>
}

pub view PilotControls() {
  shown = viewing.chart_kind.map(kind => kind.label)
  picked = viewing.picked.map(house => bay.sites[house].name)

  <div class="panel pilot-controls" role="group" aria-label="Pilot">
    <button
      class="ghost"
      class.on={shown is not none}
      aria-label="Chart: {shown else "none"}"
      data-tip="Next chart"
      data-tip-keys="C"
      on.click={viewing.step_chart()}
    >
      <Icon name={icons.map}/>{shown else "Chart"}
    </button>
    <menus.Menu
      class={if picked is none { "ghost" } else { "ghost on" }}
      aria-label="House: {picked else "none"}"
      popup_label="Houses"
    >
      view label() { <Icon name={icons.house}/>{picked else "House"} }
      for house, site in bay.sites key house {
        <menus.RadioItem checked={viewing.picked == house} on.click={viewing.pick(house)}>
          {site.name}
        </menus.RadioItem>
      }
    </menus.Menu>
  </div>
}

action ask_for_new_bay() {
  skip if running

  if await dialog.confirm(
    "Start again in a new bay?",
    detail: "This marsh will be lost.",
    accept: "Start again",
  ) {
    session.start_new_bay()
  }
}
