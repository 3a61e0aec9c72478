// What a newcomer needs to know.
pub view Primer() {
  <div class="primer">
    <p>
      <strong>"The goal. "</strong>
      "A dish starts with six cells, which wander and divide for three days, up to minute 4,320. "
      "Take pictures as time runs forward, and then link each mother to her two daughters. Wrong "
      "links and missed ones both lower your score."
    </p>
    <p>
      <strong>"What light costs. "</strong>
      "Each shot fades every cell in its area by 0.2% for each unit of brightness, and slows it. "
      "Dye never comes back, and a faint cell can be missed. A shot by intensity gets brighter "
      "to make up for that. One at intensity 80 every 180 minutes is a good start."
    </p>
    <p>
      <strong>"How to recognize a division. "</strong>
      "A cell swells from 12 to 24 µm in 16 to 24 hours. Look for a large spot that has become two "
      "small ones, close together, in the next picture. A faint spot that shows only once may be "
      "debris, and a label says nothing about which cell it is."
    </p>
  </div>
}
