// Everything that has happened in an order, newest first.
import icons { Icon }
import widgets/relative_time { RelativeTime }
import ../../src/activity { ListedEvent }
import ./layout { OrderLayout }

view ActivityScreen(
  order_id: Text,
  before: Text? = none,
) at "/orders/{order_id}/activity" in OrderLayout {
  live page = await Server.activity.newest(order_id, before)

  <title>"Activity"</title>
  <hgroup>
    <h1>"Activity"</h1>
    <p>"Everyone sees the same record, and nobody can edit it."</p>
  </hgroup>
  <EventList events={@page.events}/>
  <div class="row">
    if before is not none { <a href="/orders/{order_id}/activity">"Newest"</a> }
    if @page.next is some(next) {
      <a href="/orders/{order_id}/activity?before={next}" class="end">"Older"</a>
    }
  </div>
}

pub view EventList(events: [ListedEvent]) {
  <ul class="list events">
    for entry in events {
      <li>
        <span class="topic">
          match entry.topic {
            :order => <Icon name={icons.beef}/>
            :households => <Icon name={icons.users}/>
            :packages => <Icon name={icons.snowflake}/>
            :takes => <Icon name={icons.shopping_basket}/>
            :requests => <Icon name={icons.hand}/>
            :trades => <Icon name={icons.arrow_left_right}/>
            :classes => <Icon name={icons.tags}/>
          }
        </span>
        <div>
          <p><strong>{entry.actor}</strong>" {entry.text}"</p>
          <small><RelativeTime at={entry.at} is_past={true}/></small>
        </div>
      </li>
    }
  </ul>
}
