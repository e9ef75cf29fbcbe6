// The five years of his life in order, with what each finished one had and raised.
import ../game

pub view YearsView() {
  live outcomes = game.life.outcomes()

  <div class="years">
    <table aria-label="His five years">
      <thead>
        <tr>
          <th class="number">"Year"</th>
          <th>"Kind"</th>
          <th class="number">"Loads"</th>
          <th class="number">"Chicks"</th>
        </tr>
      </thead>
      <tbody>
        for earlier, kind in game.life.kinds() key earlier {
          outcome = @outcomes.get(earlier)
          <tr>
            <td class="number">"{earlier + 1}"</td>
            <td>{kind.title}</td>
            <td class="number">
              if outcome is some(ended) { "{ended.loads}" }
            </td>
            <td class="number">
              if outcome is some(ended) { "{ended.chicks}" }
            </td>
          </tr>
        }
      </tbody>
    </table>
    <p class="total">"Total " <b>"{game.life.total()}"</b></p>
  </div>
}
