import icons { Icon }
import ../rules/categories { Category }
import ../rules/terms { Cause }

pub view CategoryIcon(category: Category) {
  <span class="picture"><Icon name={category_drawing(category)}/></span>
}

table category_drawing(category: Category) -> icons.Drawing {
  :electronics  => icons.monitor_smartphone
  :cameras      => icons.camera
  :jewelry      => icons.gem
  :cash         => icons.banknote
  :documents    => icons.id_card
  :sports_gear  => icons.volleyball
  :clothing     => icons.shirt
  :other_things => icons.package
  :hospital     => icons.hospital
  :dental       => icons.smile
  :rescue       => icons.ambulance
  :tickets      => icons.ticket
  :lodging      => icons.bed
  :bookings     => icons.calendar_x
}

pub view CauseIcon(cause: Cause) {
  <span class="picture"><Icon name={cause_drawing(cause)}/></span>
}

table cause_drawing(cause: Cause) -> icons.Drawing {
  :theft         => icons.backpack
  :unattended    => icons.car
  :airline       => icons.luggage
  :accident      => icons.bandage
  :illness       => icons.thermometer
  :old_condition => icons.heart_pulse
  :weather       => icons.cloud_lightning
  :strike        => icons.megaphone
}
