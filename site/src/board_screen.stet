// The first screen.
import icons
import ./layout { MemberLayout }
import ./parts { Empty }

view BoardScreen() at "/" in MemberLayout {
  <h1>"On your way"</h1>
  <Empty icon={icons.package_open} title="Nothing on offer yet"><p>"Look again soon."</p></Empty>
}
