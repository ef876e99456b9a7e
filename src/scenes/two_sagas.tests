// The corpus that most scenes start from.
import server/scenarios { run_command }
import ./helpers { contents, replace_all, with_files }

pub const egla = "<lb n='1'/>Haraldr kon<lb n='2'/>ungr ok Eiríkr\n<lb n='3'/>konungr fóru heim.\n"
pub const njala = "Þá mælti Konungr: far vel.\r\n"

pub fn sagas() -> (Text, Text) { (contents("sagas/egla"), contents("sagas/more/njala")) }

pub fn with_sagas(scene: fn()) {
  with_files([("sagas/egla", egla), ("sagas/more/njala", njala)], scene)
}

// Gathers three rows into "sheet". The first two overlap.
pub fn with_sheet(scene: fn()) {
  with_sagas(() => {
    expect run_command("gather sagas konungr -c 3 -o sheet").exit_code == 0
    scene()
  })
}

// Gives a sheet that respells the word in both texts.
pub fn with_edited_sheet(scene: fn()) {
  with_sheet(() => {
    replace_all("sheet", "ungr", "ungur")
    scene()
  })
}

// This shows the state of both texts, after recovering as every command does.
pub const show_state = "apply sagas sheet --dry-run"
