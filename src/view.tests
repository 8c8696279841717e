import ./kiosk { Screen }
import ./plan { Plan }

test "the screens are listed with their times and facts" {
  seat = Screen { name: "Choose seat", seconds: 75, needs: ["booking"], collects: ["seat"] }
  var app = App.new(Plan { screens: [seat] }), session = ui.Session.new((80, 24))
  frame = session.render((edit provider) => with ui.View = edit provider { show(edit app) })
  expect frame.text().contains("Choose seat") and frame.text().contains("1:15")
  expect frame.text().contains("needs booking; collects seat")
}
