import icons { Icon }
import ../rules/categories { Category }

pub view CategoryIcon(category: Category) {
  <span class="picture"><Icon name={drawing_of(category)}/></span>
}

table drawing_of(category: Category) -> icons.Drawing {
  :electronics  => icons.monitor_smartphone
  :cameras      => icons.camera
  :jewelry      => icons.gem
  :cash         => icons.banknote
  :documents    => icons.id_card
  :sports_gear  => icons.volleyball
  :clothing     => icons.shirt
  :other_things => icons.package
  :hospital     => icons.hospital
  :dental       => icons.smile
  :rescue       => icons.ambulance
  :tickets      => icons.ticket
  :lodging      => icons.bed
  :bookings     => icons.calendar_x
}
