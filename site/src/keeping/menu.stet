// The ways to keep a finished round.
import icons { Icon }
import widgets/menus { Menu, MenuItem }
import ../studio
import ./downloads
import ./links
import ./songbook

pub view KeepMenu() {
  <Menu disabled={studio.finished is none}>
    view label() { <Icon name={icons.heart}/> "Keep" }
    <MenuItem on.click={songbook.add_current()}>
      <Icon name={icons.book_heart}/>"Add to the songbook"
    </MenuItem>
    <MenuItem on.click={downloads.download_score()}>
      <Icon name={icons.download}/>"Download the score"
    </MenuItem>
    <MenuItem on.click={Window.print()}><Icon name={icons.printer}/>"Print the score"</MenuItem>
    <MenuItem on.click={downloads.download_recording()}>
      <Icon name={icons.audio_lines}/>"Download a recording"
    </MenuItem>
    <MenuItem on.click={links.copy_link()}><Icon name={icons.link}/>"Copy a link"</MenuItem>
  </Menu>
}
