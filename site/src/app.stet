import ./plate/plate { Plate }

view Page() {
  <main>
    <h1 class="sr-only">"Field Guide to the Bill"</h1>
    <div class="plate"><Plate/></div>
  </main>
}
